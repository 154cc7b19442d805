// The part of a catalog that knows nothing of its user's types: which records exist, and how they
// are linked.

import ./ids { LinkId, Names, RecordId }
import ./relation { OnDelete, Relation }

internal type Graph {
  internal readonly records: Set<RecordId> = Set(),
  internal readonly links: List<Relation> = [],
  // For each table, the last number that it gave to a record.
  last_numbers: List<Int> = [],
  internal readonly names: Frozen<Names> = Frozen.of(Names {}),
}

// The record was deleted, or its id came from another catalog.
pub type Missing { pub readonly record: RecordId, label: Text }

Missing is Shown {
  fn text(self) -> Text { "{@label} doesn't exist" }
}

internal fn Graph.new() -> Graph { Graph {} }

// Returns the new table's number.
internal fn Graph.add_table(edit self, name: Str) -> Size {
  @names.edit_value((edit names) => names.tables.push(name))
  @last_numbers.push(0)
  @last_numbers.size - 1
}

internal fn Graph.add_link(
  edit self,
  name: Str,
  from_table: Size,
  to_table: Size,
  on_delete: OnDelete,
) -> LinkId {
  @names.edit_value((edit names) => names.links.push(name))
  @links.push(Relation(from_table, to_table, on_delete))
  LinkId(@links.size - 1)
}

// Fails unless the record exists, and is in that table.
internal fn Graph.check_exists(self, record: RecordId, table: Size) fails Missing {
  if record.table != table or not @records.has(record) {
    fail Missing { record, label: @names.record(record) }
  }
}

internal fn Graph.insert(edit self, table: Size) -> RecordId {
  require table < @last_numbers.size

  @last_numbers[table] += 1
  record = RecordId(table, @last_numbers[table])
  @records.add(record)
  record
}

internal fn Graph.set_link(edit self, link: LinkId, referrer: RecordId, target: RecordId)
    fails Missing {
  require link.number < @links.size

  @check_exists(referrer, @links[link.number].from_table)
  @check_exists(target, @links[link.number].to_table)
  @links[link.number].set(referrer, target)
}

internal fn Graph.clear_link(edit self, link: LinkId, referrer: RecordId) fails Missing {
  require link.number < @links.size

  @check_exists(referrer, @links[link.number].from_table)
  @links[link.number].clear(referrer)
}
