// What one table's records held before the open transactions changed them.

import ./ids { RecordId }
import ./shrinking { ShrinkingMap }

// Every table takes these steps along with its catalog.
internal type Step = begin | commit | roll_back

internal type Originals<T: Owned> {
  // Each open transaction has a level, and the innermost is last. That has the value that each
  // record had before the transaction first touched it, or none if the transaction inserted it.
  internal readonly levels: List<Map<RecordId, T?>> = [],
}

internal fn Originals.new() -> Originals<T> { Originals {} }

// Whether a transaction is open, and hasn't touched the record yet.
internal fn Originals.needs(self, record: RecordId) -> Bool {
  @levels.size > 0 and not @levels[@levels.size - 1].has(record)
}

// Takes what a record held before an edit, and keeps it if a rollback would need it.
internal fn Originals.offer(edit self, record: RecordId, take value: T?) {
  if @needs(record) { @levels[@levels.size - 1][record] = value }
}

// A table that's first used inside some transactions has to catch up with them.
internal fn Originals.begin_all(edit self, depth: Size) {
  claim @levels.size == depth, every level in @levels { level.is_empty() }

  @levels = List.filled_by(depth, _ => Map<RecordId, T?>())
}

internal fn Originals.follow(edit self, step: Step, edit values: ShrinkingMap<RecordId, T>) {
  claim @has_followed(step, values, old self, old values)

  match step {
    :begin => @levels.push(Map())
    :commit => {
      inner = @levels.remove(@levels.size - 1)
      if @levels.size > 0 { merge(edit @levels[@levels.size - 1], inner) }
    }
    :roll_back => restore(edit values, @levels.remove(@levels.size - 1))
  }
}

// Where both have a record, the outer one's value is the older. The smaller map moves into the
// larger, so that deep nesting doesn't move every value once for each level.
fn merge<T: Owned>(edit outer: Map<RecordId, T?>, take inner: Map<RecordId, T?>) {
  claim every record: RecordId {
    identical(
      outer.get(record),
      if (old outer).has(record) { (old outer).get(record) } else { inner.get(record) },
    )
  }

  if inner.size <= outer.size {
    for record, value in take inner {
      if not outer.has(record) { outer[record] = value }
    }
  } else {
    older = replace(edit outer, inner)
    for record, value in take older { outer[record] = value }
  }
}

fn restore<T: Owned>(edit values: ShrinkingMap<RecordId, T>, take level: Map<RecordId, T?>) {
  claim every record: RecordId {
    if level.has(record) {
      has_value(values, record, level[record])
    } else {
      identical(values.get(record), (old values).get(record))
    }
  }

  for record, original in take level {
    match take original {
      some(value) => values.set(record, value)
      none => { _ = values.swap_remove(record) }
    }
  }
}

// Whether this and the values are what those from before become by that step.
internal spec fn Originals.has_followed(
  self,
  step: Step,
  values: ShrinkingMap<RecordId, T>,
  before: Originals<T>,
  old_values: ShrinkingMap<RecordId, T>,
) -> Bool {
  depth = before.levels.size
  match step {
    :begin => identical(values, old_values)
      and @levels.size == depth + 1
      and @levels[depth].is_empty()
      and every at in 0..depth { identical(@levels[at], before.levels[at]) }
    :commit => identical(values, old_values)
      and @levels.size == depth - 1
      and every at in 0..depth - 1 {
        every record: RecordId {
          identical(
            @levels[at].get(record),
            if at == depth - 2 and not before.levels[at].has(record) {
              before.levels[at + 1].get(record)
            } else {
              before.levels[at].get(record)
            },
          )
        }
      }
    :roll_back => depth > 0
      and @levels.size == depth - 1
      and (every at in 0..depth - 1 { identical(@levels[at], before.levels[at]) })
      and every record: RecordId {
        if before.levels[depth - 1].has(record) {
          has_value(values, record, before.levels[depth - 1][record])
        } else {
          identical(values.get(record), old_values.get(record))
        }
      }
  }
}

// Whether the record has that value, or is absent if that's none.
internal spec fn has_value<T: Owned>(
  values: ShrinkingMap<RecordId, T>,
  record: RecordId,
  value: T?,
) -> Bool {
  match value {
    some(it) => values.has(record) and identical(values.at(record), it)
    none => not values.has(record)
  }
}

// Whether rolling back any of that many transactions would restore just what it would have before.
internal spec fn Originals.restores_like(
  self,
  values: ShrinkingMap<RecordId, T>,
  before: Originals<T>,
  old_values: ShrinkingMap<RecordId, T>,
  depth: Int,
) -> Bool {
  every level in 0..depth {
    every record: RecordId {
      if before.keeps(level, record) {
        @keeps(level, record) and identical(@levels[level][record], before.levels[level][record])
      } else if level < depth - 1 {
        not @keeps(level, record)
      } else if @keeps(level, record) {
        has_value(old_values, record, @levels[level][record])
      } else {
        identical(values.get(record), old_values.get(record))
      }
    }
  }
}

spec fn Originals.keeps(self, level: Int, record: RecordId) -> Bool {
  0 <= level < @levels.size and @levels[level].has(record)
}
