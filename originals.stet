// What one table's records held before the open transactions changed them.

import ./ids { RecordId }

// Every table takes these steps along with its catalog.
internal type Step = begin | commit | roll_back

internal type Originals<T: Owned> {
  // Each open transaction has a level, and the innermost is last. That has the value that each
  // record had before the transaction first touched it, or none if the transaction inserted it.
  internal readonly levels: List<Map<RecordId, T?>> = [],
}

internal fn Originals.new() -> Originals<T> { Originals {} }

// Whether a transaction is open, and hasn't touched the record yet.
internal fn Originals.needs(self, record: RecordId) -> Bool {
  @levels.size > 0 and not @levels[@levels.size - 1].has(record)
}

// Takes what a record held before an edit, and keeps it if a rollback would need it.
internal fn Originals.offer(edit self, record: RecordId, take value: T?) {
  if @needs(record) { @levels[@levels.size - 1][record] = value }
}

internal fn Originals.follow(edit self, step: Step, edit values: Map<RecordId, T>) {
  match step {
    :begin => @levels.push(Map())
    :commit => {
      inner = @levels.remove(@levels.size - 1)
      if @levels.size > 0 { merge(edit @levels[@levels.size - 1], inner) }
    }
    :roll_back => restore(edit values, @levels.remove(@levels.size - 1))
  }
}

// Where both have a record, the outer one's value is the older. The smaller map moves into the
// larger, so that deep nesting doesn't move every value once for each level.
fn merge<T: Owned>(edit outer: Map<RecordId, T?>, take inner: Map<RecordId, T?>) {
  if inner.size <= outer.size {
    for record, value in take inner {
      if not outer.has(record) { outer[record] = value }
    }
  } else {
    older = replace(edit outer, inner)
    for record, value in take older { outer[record] = value }
  }
}

fn restore<T: Owned>(edit values: Map<RecordId, T>, take level: Map<RecordId, T?>) {
  for record, original in take level {
    match take original {
      some(value) => values[record] = value
      none => { _ = values.swap_remove(record) }
    }
  }
}
