// One declared link, with an index of its references in each direction.

import ./ids { LinkId, RecordId, Reference }

// What deleting a link's target does to a record that points at it.
//   cascade  The referrer is deleted too.
//   clear    The referrer stays, and its link is cleared.
//   block    The deletion is refused, unless it would delete the referrer anyway.
pub type OnDelete = cascade | clear | block

internal type Relation {
  internal readonly id: LinkId,
  internal readonly from_table: Size,
  internal readonly to_table: Size,
  internal readonly on_delete: OnDelete,
  // Whether every record in from_table has to have a target. The graph enforces it.
  internal is_required: Bool = false,
  // What each referrer points at.
  internal readonly targets: Map<RecordId, RecordId> = Map(),
  // The same references, by their target.
  referrers: Map<RecordId, Set<RecordId>> = Map(),
}
  // Each reference joins the link's two tables, and is in both indexes.
  claim every referrer, target in @targets {
    referrer.table == @from_table
      and target.table == @to_table
      and @referrers.has(target)
      and @referrers[target].has(referrer)
  }
  claim every target, referrers in @referrers {
    every referrer in referrers { @targets.get(referrer) == target }
  }

// A reference that was dropped, and where it stood among its target's referrers. Plans list records
// in that order, so an undo has to restore it.
internal data Cut { reference: Reference, position: Size }

internal fn Relation.new(
  id: LinkId,
  from_table: Size,
  to_table: Size,
  on_delete: OnDelete,
) -> Relation {
  Relation { id, from_table, to_table, on_delete }
}

internal fn Relation.referrers_of(self, target: RecordId) -> List<RecordId> {
  claim every referrer: RecordId { result.has(referrer) == (@targets.get(referrer) == target) }

  if target.table != @to_table { return [] }  // Most links are ruled out here, without a lookup.
  referrers = @referrers.get(target) else return []
  referrers.keys()
}

// Points the referrer at the target, in place of any earlier one.
internal fn Relation.set(edit self, referrer: RecordId, target: RecordId) {
  require referrer.table == @from_table, target.table == @to_table
  claim @targets.get(referrer) == target
  claim every other: RecordId {
    other == referrer or @targets.get(other) == (old @targets).get(other)
  }

  @clear(referrer)
  @targets[referrer] = target
  @referrers.get_or_insert(target, Set()).add(referrer)
}

internal fn Relation.clear(edit self, referrer: RecordId) {
  claim not @targets.has(referrer)
  claim every other: RecordId {
    other == referrer or @targets.get(other) == (old @targets).get(other)
  }

  target = @targets.swap_remove(referrer) else return
  edit others = @referrers[target]
  others.swap_remove(referrer)
  if others.is_empty() { @referrers.swap_remove(target) }
}

// Drops every reference from or to any of the records.
internal fn Relation.forget_all(edit self, records: [RecordId]) {
  claim @is_without(old self, records)

  for record in records { @forget(record) }
}

fn Relation.forget(edit self, record: RecordId) {
  claim every referrer: RecordId {
    if referrer == record or (old @targets).get(referrer) == record {
      not @targets.has(referrer)
    } else {
      @targets.get(referrer) == (old @targets).get(referrer)
    }
  }

  if record.table == @from_table { @clear(record) }
  if record.table != @to_table { return }
  referrers = @referrers.swap_remove(record) else return
  for referrer in referrers { @targets.swap_remove(referrer) }
}

// Does what `clear` does, and adds what's needed to undo that to the list.
internal fn Relation.cut(edit self, referrer: RecordId, edit cuts: List<Cut>) {
  target = @targets.get(referrer) else return
  position = @referrers[target].position(referrer) else panic("it's in both indexes")
  cuts.push(Cut { reference: Reference { referrer, link: @id, target }, position })
  @clear(referrer)
}

// The same for `forget_all`.
internal fn Relation.cut_all(edit self, records: [RecordId], edit cuts: List<Cut>) {
  claim @is_without(old self, records)

  for record in records {
    if record.table == @from_table { @cut(record, edit cuts) }
    for referrer in @referrers_of(record) { @cut(referrer, edit cuts) }
  }
}

// Undoes a cut. Any later ones have to be undone first.
internal fn Relation.mend(edit self, cut: Cut) {
  @set(cut.reference.referrer, cut.reference.target)

  // The cut moved the last referrer into its gap. Removing that one moves this one there.
  edit others = @referrers[cut.reference.target]
  moved = others.key_at(cut.position)
  others.swap_remove(moved)
  others.add(moved)
}

// Whether the two are declared alike, whatever their references.
internal spec fn Relation.is_like(self, other: Relation) -> Bool {
  @id == other.id
    and @from_table == other.from_table
    and @to_table == other.to_table
    and @on_delete == other.on_delete
    and @is_required == other.is_required
}

// Whether this is `before`, without its references from or to those records.
internal spec fn Relation.is_without(self, before: Relation, records: [RecordId]) -> Bool {
  @is_like(before) and every referrer: RecordId {
    if before.targets.get(referrer) is some(target)
        and not records.has(referrer)
        and not records.has(target) {
      @targets.get(referrer) == target
    } else {
      not @targets.has(referrer)
    }
  }
}
