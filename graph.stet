// The part of a catalog that knows nothing of its user's types: which records exist.

import ./ids { Names, RecordId }

internal type Graph {
  internal readonly records: Set<RecordId> = Set(),
  // For each table, the last number that it gave to a record.
  last_numbers: List<Int> = [],
  internal readonly names: Frozen<Names> = Frozen.of(Names {}),
}

// The record was deleted, or its id came from another catalog.
pub type Missing { pub readonly record: RecordId, label: Text }

Missing is Shown {
  fn text(self) -> Text { "{@label} doesn't exist" }
}

internal fn Graph.new() -> Graph { Graph {} }

// Returns the new table's number.
internal fn Graph.add_table(edit self, name: Str) -> Size {
  @names.edit_value((edit names) => names.tables.push(name))
  @last_numbers.push(0)
  @last_numbers.size - 1
}

internal fn Graph.check_exists(self, record: RecordId) fails Missing {
  if not @records.has(record) { fail Missing { record, label: @names.record(record) } }
}

internal fn Graph.insert(edit self, table: Size) -> RecordId {
  require table < @last_numbers.size

  @last_numbers[table] += 1
  record = RecordId(table, @last_numbers[table])
  @records.add(record)
  record
}
