// What the open transactions have done to a register, so that it can be undone.

import ./ids { Gap, RecordId }
import ./relation { Cut, Relation, is_cut }
import ./revision { Revision }
import ./shrinking { ShrinkingSet }

// One edit of a register. A link is given by its number.
//   declared  A link was added, as the last one.
//   required  A link that wasn't required now is.
//   inserted  A record was added, with its links.
//   relinked  A record's link was set or cleared. If it had a target, that reference was cut.
//   removed   Records were removed, and the references from and to them were cut.
internal type Change =
  | declared
  | required(Size)
  | inserted(RecordId)
  | relinked(Size, RecordId, List<Cut>)
  | removed(List<RecordId>, List<Cut>)

// A register's records and links at one moment. Only proofs keep these.
internal spec data State { records: ShrinkingSet<RecordId>, links: List<Relation> }

// Where a transaction began.
internal data Savepoint {
  // Tells this transaction from every other.
  id: Revision,
  revision: Revision,
  change_count: Size,
  deferred_count: Size,
  state: ProofOnly<State>,
}

internal type Journal {
  // One for each open transaction. The innermost is last.
  internal readonly savepoints: List<Savepoint> = [],
  changes: List<Change> = [],
  // Each gap that was let through, oldest first, so that a commit needn't search the tables. Some
  // may since have been filled or deleted.
  internal readonly deferred: ShrinkingSet<Gap> = ShrinkingSet.new(),
  // The state after each change.
  states: ProofOnly<List<State>> = proof_only([]),
}
  claim @states.size == @changes.size
  claim @savepoints.size > 0 or @changes.size == 0
  claim every at, savepoint in @savepoints {
    savepoint.change_count <= @changes.size
      and savepoint.state.is_same(@state_at(savepoint.change_count))
      and every outer in 0..at { @savepoints[outer].change_count <= savepoint.change_count }
  }
  // Each change is enough to get back to the state before it.
  claim every at, change in @changes { change.leads(@state_at(at), @states[at]) }
  // A rollback can only bring back a gap that the outermost commit will check.
  claim every at, savepoint in @savepoints {
    every gap: Gap {
      if savepoint.state.has_gap(gap) {
        at > 0 and @deferred.has_in_first(savepoint.deferred_count, gap)
      }
    }
  }
  claim every at, savepoint in @savepoints {
    savepoint.deferred_count <= @deferred.members.size and every outer in 0..at {
      @savepoints[outer].deferred_count <= savepoint.deferred_count
    }
  }

internal fn Journal.new() -> Journal { Journal {} }

internal fn Journal.is_open(self) -> Bool { not @savepoints.is_empty() }

// The innermost transaction's depth and id.
internal fn Journal.innermost(self) -> (Size, Revision?) {
  (@savepoints.size, @savepoints.last()?.id)
}

// Here and in `note`, the register's records and links are only passed for the proofs.
internal fn Journal.begin(
  edit self,
  id: Revision,
  revision: Revision,
  _records: ShrinkingSet<RecordId>,
  _links: [Relation],
) {
  spec state = State { records: _records, links: _links }

  proved require @tracks(state)
  claim @tracks(state), (old self).is_outside(self)
  claim identical(@began().state, state), @began().revision == revision

  @savepoints.push(Savepoint {
    id,
    revision,
    change_count: @changes.size,
    deferred_count: @deferred.members.size,
    state: proof_only(state),
  })
}

// Call this after each edit.
internal fn Journal.note(
  edit self,
  take change: Change,
  _records: ShrinkingSet<RecordId>,
  _links: [Relation],
) {
  spec state = State { records: _records, links: _links }

  proved require if @is_open() { change.leads(@state_at(@changes.size), state) }
  claim @is_at(state)
  claim identical(@savepoints, old @savepoints), identical(@deferred, old @deferred)

  if not @is_open() { return }
  @changes.push(change)
  @states = proof_only(@states + [state])
}

internal fn Journal.defer(edit self, gap: Gap) {
  claim every it: Gap { @deferred.has(it) == (it == gap or (old @deferred).has(it)) }
  claim @has_history_of(old self)

  @deferred.add(gap)
}

// Defers each required link that a new record lacks.
internal fn Journal.defer_all(edit self, record: RecordId, links: [Relation]) {
  claim every it: Gap {
    if (old @deferred).has(it) { @deferred.has(it) }
  }

  claim every it in links {
    if it.is_required and it.from_table == record.table and not it.targets.has(record) {
      @deferred.has(Gap { record, link: it.id })
    }
  }

  claim @has_history_of(old self)

  for relation in links {
    if relation.from_table != record.table or not relation.is_required { continue }
    if not relation.targets.has(record) { @defer(Gap { record, link: relation.id }) }
  }
}

// An inner transaction's changes stay, since an outer one may still be rolled back.
internal fn Journal.commit(edit self) {
  require @is_open()
  claim @is_outside(old self)
  claim if @is_open() {
    identical(self, Journal { ..old self, savepoints: @savepoints })
  }

  if @savepoints.size == 1 { self = Journal() } else { _ = @savepoints.pop() }
}

// Undoes the innermost transaction, and returns the revision that it began at.
internal fn Journal.roll_back(
  edit self,
  edit records: ShrinkingSet<RecordId>,
  edit links: List<Relation>,
) -> Revision {
  require @is_open()
  proved require @is_at(State { records, links })
  spec began = (old self).began()

  claim State { records, links }.is_same(began.state), result == began.revision
  claim @is_outside(old self), @tracks(State { records, links })

  savepoint = @savepoints[@savepoints.size - 1]
  for at in reverse savepoint.change_count..@changes.size {
    invariant State { records, links }.is_same(@state_at(at))

    @changes[at].undo(edit records, edit links, proof_only(@state_at(at)))
  }

  @changes.truncate(savepoint.change_count)
  @states = proof_only(@states[..savepoint.change_count])
  @commit()
  @deferred.truncate(savepoint.deferred_count)
  savepoint.revision
}

fn Change.undo(
  self,
  edit records: ShrinkingSet<RecordId>,
  edit links: List<Relation>,
  before: ProofOnly<State>,
) {
  proved require @leads(before, State { records, links })
  claim State { records, links }.is_same(before)

  match self {
    :declared => { _ = links.pop() }
    :required(number) => links[number].is_required = false
    :inserted(record) => {
      for edit relation in links {
        if relation.from_table == record.table { relation.clear(record) }
      }

      records.swap_remove(record)
    }
    :relinked(number, referrer, cuts) => {
      links[number].clear(referrer)
      mend_all(edit links, cuts)
    }
    :removed(doomed, cuts) => {
      records.extend(doomed)
      mend_all(edit links, cuts)
    }
  }
}

fn mend_all(edit links: List<Relation>, cuts: [Cut]) {
  claim is_mended(links, old links, cuts)

  for at, cut in reverse cuts {
    invariant is_mended(links, old links, cuts[at..])

    links[cut.reference.link.number].mend(cut)
  }
}

spec fn is_mended(links: [Relation], before: [Relation], cuts: [Cut]) -> Bool {
  links.size == before.size and every number, relation in links {
    relation.is_like(before[number]) and every referrer: RecordId {
      if is_cut(cuts, number, referrer) {
        any cut in cuts {
          cut.reference.link.number == number
            and cut.reference.referrer == referrer
            and relation.targets.get(referrer) == cut.reference.target
        }
      } else {
        relation.targets.get(referrer) == before[number].targets.get(referrer)
      }
    }
  }
}

// Where the innermost transaction began.
internal spec fn Journal.began(self) -> Savepoint {
  require @savepoints.size > 0

  @savepoints[@savepoints.size - 1]
}

// The state after that many changes.
spec fn Journal.state_at(self, change_count: Int) -> State {
  if 0 < change_count <= @states.size {
    @states[change_count - 1]
  } else if @savepoints.size > 0 {
    @savepoints[0].state
  } else {
    State { records: ShrinkingSet.new(), links: [] }
  }
}

// Whether the changes lead up to that state.
internal spec fn Journal.is_at(self, state: State) -> Bool {
  @savepoints.size == 0 or @state_at(@changes.size).is_same(state)
}

// Whether they do, and each of its gaps has been deferred to a commit.
internal spec fn Journal.tracks(self, state: State) -> Bool {
  @is_at(state) and every gap: Gap {
    if state.has_gap(gap) { @savepoints.size > 0 and @deferred.has(gap) }
  }
}

internal spec fn Journal.has_history_of(self, before: Journal) -> Bool {
  identical(@savepoints, before.savepoints)
    and identical(@changes, before.changes)
    and identical(@states, before.states)
}

// Whether this is `before`, without its innermost transaction.
internal spec fn Journal.is_outside(self, before: Journal) -> Bool {
  @savepoints.size == before.savepoints.size - 1
    and every at, it in @savepoints { identical(it, before.savepoints[at]) }
}

// Whether they have the same records, links, requirements and references.
internal spec fn State.is_same(self, other: State) -> Bool {
  (every record: RecordId { @records.has(record) == other.records.has(record) })
    and @links.size == other.links.size
    and every number, relation in @links {
      relation.is_like(other.links[number]) and every referrer: RecordId {
        relation.targets.get(referrer) == other.links[number].targets.get(referrer)
      }
    }
}

internal spec fn State.has_gap(self, gap: Gap) -> Bool {
  gap.link.number < @links.size
    and @links[gap.link.number].id == gap.link
    and @links[gap.link.number].is_required
    and @links[gap.link.number].from_table == gap.record.table
    and @records.has(gap.record)
    and not @links[gap.link.number].targets.has(gap.record)
}

// Whether the change tells all that's different between the two.
spec fn Change.leads(self, before: State, after: State) -> Bool {
  after.links.size == before.links.size + Int(self is :declared)
    and (every record: RecordId {
      before.records.has(record) == match self {
        :inserted(inserted) => after.records.has(record) and record != inserted
        :removed(doomed, _) => after.records.has(record) or doomed.has(record)
        else => after.records.has(record)
      }
    })
    and (every cut in @cuts() {
      cut.reference.link.number < before.links.size
        and before.links[cut.reference.link.number].targets.get(cut.reference.referrer)
          == cut.reference.target
    })
    and every number, was in before.links {
      now = after.links[number]
      was.id == now.id
        and was.from_table == now.from_table
        and was.to_table == now.to_table
        and was.on_delete == now.on_delete
        and was.is_required == (now.is_required and not (self is :required(it) and it == number))
        and every referrer: RecordId {
          is_cut(@cuts(), number, referrer)
            or if @sets(number, referrer) {
              not was.targets.has(referrer)
            } else {
              was.targets.get(referrer) == now.targets.get(referrer)
            }
        }
    }
}

spec fn Change.cuts(self) -> [Cut] {
  match self {
    :relinked(_, _, cuts) | :removed(_, cuts) => cuts
    else => []
  }
}

// Whether the change may have given the record a new target, by the link that has that number.
spec fn Change.sets(self, number: Int, referrer: RecordId) -> Bool {
  match self {
    :inserted(record) => record == referrer
    :relinked(link, record, _) => link == number and record == referrer
    else => false
  }
}
