// A catalog's register says which records exist, and how they are linked. It knows nothing of the
// user's types or values.

import ./failures { Incomplete, LinkError, Missing }
import ./ids { Gap, LinkId, Names, RecordId, Reference }
import ./journal { Journal, State }
import ./relation { Cut, OnDelete, Relation, is_cut }
import ./revision { Revision }
import ./shrinking { ShrinkingSet }

internal type Register {
  internal readonly records: ShrinkingSet<RecordId> = ShrinkingSet.new(),
  internal readonly links: List<Relation> = [],
  // For each table, the last number that it gave to a record.
  last_numbers: List<Int> = [],
  internal readonly names: Frozen<Names> = Frozen.of(Names {}),
  // Changes with each edit, so that a plan can tell whether there has been one since it was made.
  internal readonly revision: Revision = Revision(),
  // The last count that a revision was given. Like last_numbers, it isn't rolled back.
  last_count: Int = 0,
  internal readonly journal: Journal = Journal(),
}
  claim every number, relation in @links { relation.id.number == number }
  // No link points at a missing record, or starts from one.
  claim every relation in @links {
    every referrer, target in relation.targets.entries {
      @records.has(referrer) and @records.has(target)
    }
  }
  // No record lacks a required link, unless a transaction is open and its commit will check.
  claim every relation in @links {
    if relation.is_required {
      relation.on_delete != :clear and every record in @records.members {
        if record.table == relation.from_table and not relation.targets.has(record) {
          @journal.is_open() and @journal.deferred.has(Gap { record, link: relation.id })
        }
      }
    }
  }
  // The journal can undo all that's been done, and that leads to a state that keeps these rules.
  claim @journal.is_at(@state())
  claim every savepoint in @journal.savepoints { is_sound(savepoint.state, @last_numbers) }
  claim @revision.count <= @last_count
  claim every at, savepoint in @journal.savepoints {
    savepoint.revision.count <= @revision.count and every outer in 0..at {
      @journal.savepoints[outer].revision.count <= savepoint.revision.count
    }
  }
  // A revision that's out of every rollback's reach never comes back.
  claim every method {
    every count: Int {
      if (old self).has_left(count) { @has_left(count) }
    }
  }
  // A record's number is never free again, even after a rollback.
  claim every method {
    every record: RecordId {
      if was_issued(old @last_numbers, record) { was_issued(@last_numbers, record) }
    }
  }
  // A deleted record never comes back, except by a rollback.
  claim every record in @records.members { was_issued(@last_numbers, record) }
  claim every method except [roll_back] {
    every record: RecordId {
      if (old self).has_deleted(record) { @has_deleted(record) }
    }
  }
  // A link keeps its id, its tables and its rule, and stays required.
  claim every method except [roll_back] {
    @links.size >= old @links.size and every number, before in old @links {
      @links[number].id == before.id
        and @links[number].from_table == before.from_table
        and @links[number].to_table == before.to_table
        and @links[number].on_delete == before.on_delete
        and (@links[number].is_required or not before.is_required)
    }
  }
  // Each of these is changed only by the methods that are meant to change it.
  claim every method except [insert, remove, roll_back] { identical(@records, old @records) }
  claim every method except [add_table] { @table_count() == (old self).table_count() }
  claim every method except [add_link, roll_back] { @links.size == old @links.size }
  claim every method except [require_link, roll_back] {
    @links.size >= old @links.size
      and every number, before in old @links { @links[number].is_required == before.is_required }
  }
  claim every method except [begin, commit, roll_back] {
    identical(@journal.savepoints, old @journal.savepoints)
  }
  // Every edit raises the revision, and a refused one changes nothing. Numbering a table isn't an
  // edit, since a user can't see it.
  claim every method except [add_table, begin, commit, roll_back] {
    identical(self, old self) or (succeeds and @revision.count > old @revision.count)
  }
  // Each edit keeps a stamp that it drew itself, which another copy can have only by chance.
  claim every method except [add_table, begin, commit, roll_back] {
    if succeeds {
      any Random.below(limit) returned stamp { limit == (1 << 63) - 1 and @revision.stamp == stamp }
    }
  }
  // A new record's id has that whole stamp, so an id from elsewhere can match it only by that
  // chance.
  claim every method except [roll_back] {
    every record in @records.members {
      (old @records).has(record) or record.stamp == @revision.stamp
    }
  }

// One link of a record that's about to be inserted.
internal data Pointer { link: LinkId, target: RecordId }

internal fn Register.new() -> Register { Register {} }

// Returns the new table's number.
internal fn Register.add_table(edit self, name: Str) -> Size {
  claim result == old @last_numbers.size and @last_numbers == old @last_numbers + [0]
  claim identical(self, Register { ..old self, names: @names, last_numbers: @last_numbers })

  @names.edit_value((edit names) => names.tables.push(name))
  @last_numbers.push(0)
  @last_numbers.size - 1
}

internal fn Register.add_link(
  edit self,
  name: Str,
  from_table: Size,
  to_table: Size,
  on_delete: OnDelete,
) -> LinkId {
  claim result.number == old @links.size and @links.size == old @links.size + 1
  claim @has_link(result), result.stamp == @revision.stamp
  claim @links[result.number].from_table == from_table, @links[result.number].to_table == to_table
  claim @links[result.number].on_delete == on_delete, not @links[result.number].is_required
  claim every it: Reference { @has_reference(it) == (old self).has_reference(it) }

  @revision = Revision.next(edit @last_count)
  link = LinkId(@links.size, @revision.stamp)
  @names.edit_value((edit names) => names.links.push(name))
  @links.push(Relation(link, from_table, to_table, on_delete))
  @journal.note(:declared, @records, @links)
  link
}

// Whether the link was declared here, and not in another catalog or by an edit that was undone.
internal fn Register.has_link(self, link: LinkId) -> Bool {
  link.number < @links.size and @links[link.number].id == link
}

internal fn Register.is_required(self, link: LinkId) -> Bool { @links[link.number].is_required }

// Fails unless the record exists, in any table. The caller names the one that it's meant for, since
// a table that has never been used has no number, and planning mustn't give it one.
internal fn Register.check_exists(self, record: RecordId, table_name: Str) fails Missing {
  claim succeeds == @records.has(record)

  if not @records.has(record) { fail Missing(record, table_name) }
}

// Fails unless the record exists, and is in that table.
internal fn Register.check_in_table(self, record: RecordId, table: Size) fails Missing {
  claim succeeds == @has_in(record, table)

  if record.table != table or not @records.has(record) { fail Missing(record, @names.table(table)) }
}

// Makes sure that every record in the link's table has a target, now and from now on. In a
// transaction, that's left to the commit.
internal fn Register.require_link(edit self, link: LinkId) fails LinkError {
  require @has_link(link)
  spec before = (old @links)[link.number]

  claim succeeds
    == (before.on_delete != :clear
      and (@journal.is_open() or every record in old @records.members {
        if record.table == before.from_table { before.targets.has(record) }
      }))

  claim if succeeds {
    @links.size == old @links.size and every number, it in @links {
      it.is_required == (number == link.number or (old @links)[number].is_required)
    }
  }

  claim every it: Reference { @has_reference(it) == (old self).has_reference(it) }

  relation = @links[link.number]
  if relation.on_delete == :clear { fail LinkError.cleared_on_delete(@names.link(link)) }
  for record in @records.members {
    invariant every it in @records.members {
      if not _rest.has(it) and it.table == relation.from_table and not relation.targets.has(it) {
        @journal.is_open() and @journal.deferred.has(Gap { record: it, link })
      }
    }

    if record.table != relation.from_table or relation.targets.has(record) { continue }
    if not @journal.is_open() { fail LinkError.required(@names.link(link)) }
    @journal.defer(Gap { record, link })
  }

  if not relation.is_required {
    @links[link.number].is_required = true
    @journal.note(:required(link.number), @records, @links)
  }

  @revision = Revision.next(edit @last_count)
}

internal fn Register.insert(edit self, table: Size, pointers: [Pointer]) -> RecordId
    fails Missing | LinkError {
  require table < @last_numbers.size
  require pointers.all(pointer => @starts_at(pointer.link, table))
  claim succeeds == (old self).allows(table, pointers)
  claim if succeeds { result.stamp == @revision.stamp }
  claim if succeeds {
    @has_in(result, table)
      and not (old @records).has(result)
      and not was_issued(old @last_numbers, result)
  }

  claim if succeeds {
    every other: RecordId {
      other == result or @records.has(other) == (old @records).has(other)
    }
  }

  claim if succeeds {
    every it: Reference {
      it.referrer == result or @has_reference(it) == (old self).has_reference(it)
    }
  }

  // The new record has just the links that it was given.
  claim if succeeds {
    every it: Pointer {
      @has_reference(Reference { referrer: result, link: it.link, target: it.target })
        == pointers.has(it)
    }
  }

  @check_pointers(table, pointers)
  @revision = Revision.next(edit @last_count)
  @last_numbers[table] += 1
  record = RecordId(table, @last_numbers[table], @revision.stamp)
  @records.add(record)
  for done, pointer in pointers {
    invariant @links.size == old @links.size
    invariant every number, relation in @links {
      relation.is_like((old @links)[number]) and every other: RecordId {
        other == record or relation.targets.get(other) == (old @links)[number].targets.get(other)
      }
    }

    invariant every relation in @links {
      if relation.targets.get(record) is some(target) { @records.has(target) }
    }

    invariant every given in pointers[..done] {
      @links[given.link.number].targets.get(record) == given.target
    }

    invariant every number, relation in @links {
      if relation.targets.has(record) {
        any given in pointers[..done] { given.link.number == number }
      }
    }

    @links[pointer.link.number].set(record, pointer.target)
  }

  if @journal.is_open() { @journal.defer_all(record, @links) }
  @journal.note(:inserted(record), @records, @links)
  record
}

fn Register.starts_at(self, link: LinkId, table: Size) -> Bool {
  @has_link(link) and @links[link.number].from_table == table
}

// Fails unless a new record in the table could have exactly these links.
fn Register.check_pointers(self, table: Size, pointers: [Pointer]) fails Missing | LinkError {
  claim succeeds == @allows(table, pointers)

  for index, pointer in pointers {
    @check_in_table(pointer.target, @links[pointer.link.number].to_table)
    if pointers[..index].any(earlier => earlier.link == pointer.link) {
      fail LinkError.given_twice(@names.link(pointer.link))
    }
  }

  if @journal.is_open() { return }
  for number, relation in @links {
    if relation.from_table != table or not relation.is_required { continue }
    if not pointers.any(pointer => pointer.link.number == number) {
      fail LinkError.required(@names.link(relation.id))
    }
  }
}

internal fn Register.set_link(edit self, link: LinkId, referrer: RecordId, target: RecordId)
    fails Missing {
  require @has_link(link)
  claim succeeds
    == (@has_in(referrer, @links[link.number].from_table)
      and @has_in(target, @links[link.number].to_table))
  claim if succeeds {
    every it: Reference {
      @has_reference(it)
        == if it.link == link and it.referrer == referrer {
          it.target == target
        } else {
          (old self).has_reference(it)
        }
    }
  }

  @check_in_table(referrer, @links[link.number].from_table)
  @check_in_table(target, @links[link.number].to_table)
  cuts = @links[link.number].relink(referrer, target, @journal.is_open())
  @journal.note(:relinked(link.number, referrer, cuts), @records, @links)
  @revision = Revision.next(edit @last_count)
}

internal fn Register.clear_link(edit self, link: LinkId, referrer: RecordId)
    fails Missing | LinkError {
  require @has_link(link)
  claim succeeds
    == (@has_in(referrer, @links[link.number].from_table)
      and (@journal.is_open() or not @links[link.number].is_required))
  claim if succeeds {
    every it: Reference {
      @has_reference(it)
        == ((old self).has_reference(it) and not (it.link == link and it.referrer == referrer))
    }
  }

  @check_in_table(referrer, @links[link.number].from_table)
  if @links[link.number].is_required {
    if not @journal.is_open() { fail LinkError.required(@names.link(link)) }
    @journal.defer(Gap { record: referrer, link })
  }

  cuts = @links[link.number].relink(referrer, none, @journal.is_open())
  @journal.note(:relinked(link.number, referrer, cuts), @records, @links)
  @revision = Revision.next(edit @last_count)
}

// Records that a record's value is being changed.
internal fn Register.touch(edit self, record: RecordId, table: Size) fails Missing {
  claim succeeds == @has_in(record, table)
  claim identical(@links, old @links)

  @check_in_table(record, table)
  @revision = Revision.next(edit @last_count)
}

// Removes the records, and every reference from or to them. `forced` has those that survivors lose
// against their link's rule. Any that are required are left for the commit to check.
internal fn Register.remove(edit self, take doomed: List<RecordId>, forced: [Reference]) {
  proved require @can_clear(forced)
  proved require every record in doomed { @records.has(record) }
  proved require every it: Reference {
    if @has_reference(it) and doomed.has(it.target) {
      doomed.has(it.referrer) or @has_reference_as(it, :clear) or forced.has(it)
    }
  }

  claim every record: RecordId {
    @records.has(record) == ((old @records).has(record) and not doomed.has(record))
  }

  claim every it: Reference {
    @has_reference(it)
      == ((old self).has_reference(it)
        and not doomed.has(it.referrer)
        and not doomed.has(it.target))
  }

  claim @revision.count > old @revision.count

  for done, it in forced {
    invariant @journal.has_history_of(old @journal)
    invariant @journal.is_open() or identical(@journal, old @journal)
    invariant every gap: Gap {
      if (old @journal).deferred.has(gap) { @journal.deferred.has(gap) }
    }

    invariant every earlier in forced[..done] {
      earlier.link.number < @links.size
        and if @links[earlier.link.number].is_required {
          @journal.is_open()
            and @journal.deferred.has(Gap { record: earlier.referrer, link: earlier.link })
        }
    }

    if @is_required(it.link) { @journal.defer(Gap { record: it.referrer, link: it.link }) }
  }

  prove every relation in @links {
    every referrer, target in relation.targets.entries {
      @has_reference(Reference { referrer, link: relation.id, target })
    }
  }

  prove every relation in @links {
    every referrer, target in relation.targets.entries {
      if relation.is_required and doomed.has(target) and not doomed.has(referrer) {
        @journal.is_open() and @journal.deferred.has(Gap { record: referrer, link: relation.id })
      }
    }
  }

  var cuts = List<Cut>()
  for number in 0..@links.size {
    invariant @links.size == old @links.size
    invariant every at, relation in @links {
      if at < number {
        relation.is_without((old @links)[at], doomed)
      } else {
        identical(relation, (old @links)[at])
      }
    }

    // Each reference that has gone was cut. The proof passes without this, but only just.
    invariant every at, relation in @links {
      every referrer, _ in (old @links)[at].targets.entries {
        if @journal.is_open() and not relation.targets.has(referrer) { is_cut(cuts, at, referrer) }
      }
    }

    @links[number].unlink_all(doomed, @journal.is_open(), edit cuts)
  }

  for done, record in doomed {
    invariant every other: RecordId {
      @records.has(other) == ((old @records).has(other) and not doomed[..done].has(other))
    }

    @records.swap_remove(record)
  }

  @journal.note(:removed(doomed, cuts), @records, @links)
  @revision = Revision.next(edit @last_count)
}

// Opens a transaction, inside any that are open already.
internal fn Register.begin(edit self) {
  claim @is_unedited(old self)
  claim (old @journal).is_outside(@journal)
  claim identical(@journal.began().state, @state()), @journal.began().revision == @revision

  @journal.begin(Revision.next(edit @last_count), @revision, @records, @links)
}

// Ends the innermost transaction. If this fails, that's still open.
internal fn Register.commit(edit self) fails Incomplete {
  require @journal.is_open()
  claim @is_unedited(old self)
  claim if succeeds { @journal.is_outside(old @journal) } else { identical(self, old self) }
  claim fails == (old @journal.savepoints.size == 1 and any gap: Gap { @state().has_gap(gap) })
  claim if fails Incomplete(refusal) {
    every gap: Gap { refusal.gaps.has(gap) == @state().has_gap(gap) }
  }

  if @journal.savepoints.size == 1 {
    var gaps = @journal.deferred.members.keys().filter(gap => @has_gap(gap))
    gaps.sort_by(gap => (gap.link.number, gap.record.number))
    if not gaps.is_empty() { fail Incomplete(gaps, @names) }
  }

  @journal.commit()
}

fn Register.has_gap(self, gap: Gap) -> Bool {
  claim result == @state().has_gap(gap)

  if not @has_link(gap.link) or not @records.has(gap.record) { return false }
  relation = @links[gap.link.number]
  relation.is_required
    and relation.from_table == gap.record.table
    and not relation.targets.has(gap.record)
}

// Undoes the innermost transaction. The tables keep their numbers, and their last records' too.
internal fn Register.roll_back(edit self) {
  require @journal.is_open()
  spec began = (old @journal).began()

  claim @state().is_same(began.state), @revision == began.revision
  claim @journal.is_outside(old @journal)
  claim every count: Int {
    if began.revision.count < count <= old @last_count { @has_left(count) }
  }

  @revision = @journal.roll_back(edit @records, edit @links)
  if @names.links.size > @links.size {
    @names.edit_value((edit names) => names.links.truncate(@links.size))
  }
}

// Returns the references to a record, by all the links that have that rule.
internal fn Register.references_to(self, target: RecordId, on_delete: OnDelete) -> List<Reference> {
  claim every it: Reference {
    result.has(it) == (it.target == target and @has_reference_as(it, on_delete))
  }

  var references = List<Reference>()
  for relation in @links {
    if relation.on_delete != on_delete { continue }
    for referrer in relation.referrers_of(target) {
      references.push(Reference { referrer, link: relation.id, target })
    }
  }

  references
}

// Whether the referrer points at the target by that link.
internal spec fn Register.has_reference(self, reference: Reference) -> Bool {
  @has_link(reference.link)
    and @links[reference.link.number].targets.get(reference.referrer) == reference.target
}

internal spec fn Register.has_reference_as(
  self,
  reference: Reference,
  on_delete: OnDelete,
) -> Bool {
  @has_reference(reference) and @links[reference.link.number].on_delete == on_delete
}

internal spec fn Register.state(self) -> State { State { records: @records, links: @links } }

internal spec fn Register.table_count(self) -> Int { @last_numbers.size }

internal spec fn Register.is_unedited(self, before: Register) -> Bool {
  @revision == before.revision
    and identical(@records, before.records)
    and identical(@links, before.links)
}

// Whether that revision is past, and no open transaction began at it.
internal spec fn Register.has_left(self, count: Int) -> Bool {
  count <= @last_count
    and count != @revision.count
    and every savepoint in @journal.savepoints { savepoint.revision.count != count }
}

spec fn Register.has_in(self, record: RecordId, table: Size) -> Bool {
  record.table == table and @records.has(record)
}

// Whether a new record may have these links. Each target has to exist, no link may be given twice,
// and outside a transaction no required one may be left out.
internal spec fn Register.allows(self, table: Size, pointers: [Pointer]) -> Bool {
  (every it in pointers {
    it.link.number < @links.size and @has_in(it.target, @links[it.link.number].to_table)
  })
    and (every at, it in pointers {
      every earlier in 0..at { pointers[earlier].link != it.link }
    })
    and every number, relation in @links {
      if relation.from_table == table and relation.is_required and not @journal.is_open() {
        any it in pointers { it.link.number == number }
      }
    }
}

// Whether records may lose these references. Outside a transaction, none of them may be required.
internal spec fn Register.can_clear(self, references: [Reference]) -> Bool {
  @journal.is_open() or every it in references {
    it.link.number < @links.size and not @links[it.link.number].is_required
  }
}

spec fn Register.has_deleted(self, record: RecordId) -> Bool {
  was_issued(@last_numbers, record) and not @records.has(record)
}

spec fn was_issued(last_numbers: [Int], record: RecordId) -> Bool {
  record.table < last_numbers.size and record.number <= last_numbers[record.table]
}

// What a register claims of its records and links, apart from their gaps.
spec fn is_sound(state: State, last_numbers: [Int]) -> Bool {
  (every record in state.records.members { was_issued(last_numbers, record) })
    and every number, relation in state.links {
      relation.id.number == number
        and not (relation.is_required and relation.on_delete == :clear)
        and every referrer, target in relation.targets.entries {
          state.records.has(referrer) and state.records.has(target)
        }
    }
}
