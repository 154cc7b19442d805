// Tells one state of a catalog from every other, so that a plan knows which one it was made for.

const stamp_count = Int.max_value()

// No two edits of a catalog get the same count, even if one is rolled back. But putting back a copy
// rewinds it, along with everything else in the catalog, so each edit also draws a random stamp.
internal type Revision { internal readonly count: Int = 0, internal readonly stamp: Int = 0 }

Revision is Equal

internal fn Revision.new() -> Revision { Revision {} }

internal fn Revision.next(edit last_count: Int) -> Revision {
  claim result.count == last_count == old last_count + 1

  last_count += 1
  Revision { count: last_count, stamp: Random.below(stamp_count) }
}
