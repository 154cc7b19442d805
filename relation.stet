// One declared link, with an index of its references in each direction.
//
// There are two ways to drop a reference. Clearing it is for good, and cutting it also notes what
// `mend` needs to put it back. Cutting alone would do, but it takes more lookups and memory for
// each reference, and can't drop a target's referrers all at once. So only an edit that may be
// rolled back pays for that. `relink` and `unlink_all` make the choice.

import ./ids { LinkId, RecordId, Reference }
import ./shrinking { ShrinkingMap, ShrinkingSet }

// What deleting a link's target does to a record that points at it.
//   cascade  The referrer is deleted too.
//   clear    The referrer stays, and its link is cleared.
//   block    The deletion is refused, unless it would delete the referrer anyway, or is forced.
// Forcing clears a blocking link, but doesn't override `require_link`.
pub type OnDelete = cascade | clear | block

internal type Relation {
  internal readonly id: LinkId,
  internal readonly from_table: Size,
  internal readonly to_table: Size,
  internal readonly on_delete: OnDelete,
  // Whether every record in from_table has to have a target. The register enforces it.
  internal is_required: Bool = false,
  // What each referrer points at.
  internal readonly targets: ShrinkingMap<RecordId, RecordId> = ShrinkingMap.new(),
  // The same references, by their target.
  referrers: ShrinkingMap<RecordId, ShrinkingSet<RecordId>> = ShrinkingMap.new(),
}
  // Each reference joins the link's two tables, and is in both indexes.
  claim every referrer, target in @targets.entries {
    referrer.table == @from_table
      and target.table == @to_table
      and @referrers.has(target)
      and @referrers.at(target).has(referrer)
  }
  claim every target, referrers in @referrers.entries {
    every referrer in referrers.members { @targets.get(referrer) == target }
  }

// A reference that was dropped, and where it stood among its target's referrers. Plans list records
// in that order, so an undo has to restore it.
internal data Cut { reference: Reference, position: Size }

internal fn Relation.new(
  id: LinkId,
  from_table: Size,
  to_table: Size,
  on_delete: OnDelete,
) -> Relation {
  Relation { id, from_table, to_table, on_delete }
}

internal fn Relation.referrers_of(self, target: RecordId) -> List<RecordId> {
  claim every referrer: RecordId { result.has(referrer) == (@targets.get(referrer) == target) }

  if target.table != @to_table { return [] }  // Most links are ruled out here, without a lookup.
  referrers = @referrers.get(target) else return []
  referrers.members.keys()
}

// Points the referrer at the target, or clears its link if that's none. If the edit is undoable,
// this returns the cut of any earlier reference. As a plain call, it would slow each edit by 3%.
internal inline fn Relation.relink(
  edit self,
  referrer: RecordId,
  target: RecordId?,
  is_undoable: Bool,
) -> List<Cut> {
  claim @is_like(old self), @targets.get(referrer) == target
  claim every other: RecordId {
    other == referrer or @targets.get(other) == (old @targets).get(other)
  }

  claim if is_undoable { @was_cut_into(result, old self, []) }

  var cuts = List<Cut>()
  if is_undoable { @cut(referrer, edit cuts) } else { @clear(referrer) }
  if target is some(it) { @add(referrer, it) }
  cuts
}

// Drops every reference from or to any of the records. If the edit is undoable, this adds their
// cuts to the list.
internal fn Relation.unlink_all(
  edit self,
  records: [RecordId],
  is_undoable: Bool,
  edit cuts: List<Cut>,
) {
  claim @is_without(old self, records)
  claim if is_undoable { @was_cut_into(cuts, old self, old cuts) }

  for record in records {
    if is_undoable { @cut_record(record, edit cuts) } else { @clear_record(record) }
  }
}

// Points the referrer at the target, in place of any earlier one.
internal fn Relation.set(edit self, referrer: RecordId, target: RecordId) {
  claim @targets.get(referrer) == target
  claim every other: RecordId {
    other == referrer or @targets.get(other) == (old @targets).get(other)
  }

  @clear(referrer)
  @add(referrer, target)
}

fn Relation.add(edit self, referrer: RecordId, target: RecordId) {
  require referrer.table == @from_table, target.table == @to_table
  proved require not @targets.has(referrer)

  @targets.set(referrer, target)
  @referrers.get_or_insert(target, ShrinkingSet.new()).add(referrer)
}

internal fn Relation.clear(edit self, referrer: RecordId) {
  claim not @targets.has(referrer)
  claim every other: RecordId {
    other == referrer or @targets.get(other) == (old @targets).get(other)
  }

  target = @targets.swap_remove(referrer) else return
  edit others = @referrers.at(target)
  others.swap_remove(referrer)
  if others.members.is_empty() { @referrers.swap_remove(target) }
}

// Clears every reference from or to the record.
fn Relation.clear_record(edit self, record: RecordId) {
  claim every referrer: RecordId {
    if referrer == record or (old @targets).get(referrer) == record {
      not @targets.has(referrer)
    } else {
      @targets.get(referrer) == (old @targets).get(referrer)
    }
  }

  if record.table == @from_table { @clear(record) }
  if record.table != @to_table { return }
  referrers = @referrers.swap_remove(record) else return
  for referrer in referrers.members { @targets.swap_remove(referrer) }
}

// Does what `clear` does, and adds what's needed to undo that to the list.
fn Relation.cut(edit self, referrer: RecordId, edit cuts: List<Cut>) {
  claim @is_like(old self), not @targets.has(referrer)
  claim every other: RecordId {
    other == referrer or @targets.get(other) == (old @targets).get(other)
  }

  claim @was_cut_into(cuts, old self, old cuts)

  target = @targets.get(referrer) else return
  position = @referrers.at(target).members.position(referrer) else panic("it's in both indexes")
  cuts.push(Cut { reference: Reference { referrer, link: @id, target }, position })
  @clear(referrer)
}

// The same for `clear_record`.
fn Relation.cut_record(edit self, record: RecordId, edit cuts: List<Cut>) {
  claim @is_like(old self)
  claim every referrer: RecordId {
    if referrer == record or (old @targets).get(referrer) == record {
      not @targets.has(referrer)
    } else {
      @targets.get(referrer) == (old @targets).get(referrer)
    }
  }

  claim @was_cut_into(cuts, old self, old cuts)

  if record.table == @from_table { @cut(record, edit cuts) }
  referrers = @referrers_of(record)
  for done, referrer in referrers {
    invariant every other: RecordId {
      if other == record or referrers[..done].has(other) {
        not @targets.has(other)
      } else {
        @targets.get(other) == (old @targets).get(other)
      }
    }

    @cut(referrer, edit cuts)
  }
}

// Undoes a cut. Any later ones have to be undone first.
internal fn Relation.mend(edit self, cut: Cut) {
  claim @is_like(old self), @targets.get(cut.reference.referrer) == cut.reference.target
  claim every other: RecordId {
    other == cut.reference.referrer or @targets.get(other) == (old @targets).get(other)
  }

  @set(cut.reference.referrer, cut.reference.target)

  // The cut moved the last referrer into its gap. Removing that one moves this one there.
  edit others = @referrers.at(cut.reference.target)
  moved = others.members.key_at(cut.position)
  others.swap_remove(moved)
  others.add(moved)
}

// Whether the two are declared alike, whatever their references.
internal spec fn Relation.is_like(self, other: Relation) -> Bool {
  @id == other.id
    and @from_table == other.from_table
    and @to_table == other.to_table
    and @on_delete == other.on_delete
    and @is_required == other.is_required
}

// Whether this is `before`, without its references from or to those records.
internal spec fn Relation.is_without(self, before: Relation, records: [RecordId]) -> Bool {
  @is_like(before) and every referrer: RecordId {
    if before.targets.get(referrer) is some(target)
        and not records.has(referrer)
        and not records.has(target) {
      @targets.get(referrer) == target
    } else {
      not @targets.has(referrer)
    }
  }
}

// Whether the list has gained only references that `before` had, and has every one that's gone.
internal spec fn Relation.was_cut_into(
  self,
  cuts: [Cut],
  before: Relation,
  earlier_cuts: [Cut],
) -> Bool {
  cuts.size >= earlier_cuts.size
    and (every at, cut in cuts {
      if at < earlier_cuts.size {
        cut == earlier_cuts[at]
      } else {
        cut.reference.link == before.id
          and before.targets.get(cut.reference.referrer) == cut.reference.target
      }
    })
    and every referrer: RecordId {
      if before.targets.has(referrer) and not @targets.has(referrer) {
        is_cut(cuts, before.id.number, referrer)
      }
    }
}

// Whether the list has a reference from that record, by the link that has that number.
internal spec fn is_cut(cuts: [Cut], number: Int, referrer: RecordId) -> Bool {
  any cut in cuts {
    cut.reference.link.number == number and cut.reference.referrer == referrer
  }
}
