// Typed tables joined by declared links. Deleting a record cascades, clears links or is refused,
// and the whole effect can be previewed.
//
// This module keeps the records' values, and gives types to the ids that graph.stet works with.

pub module

import ./graph { Graph }
import ./ids

pub type RecordId = ids.RecordId
pub type Missing = graph.Missing

// Refers to a record of type T. Use it only with the catalog that it came from, or a copy of that.
pub type Id<T> { pub readonly record: RecordId }

// The records of one type. Put one for each type in a record of your own, and give that to
// Catalog.new. From then on, the table is read and changed through the catalog.
pub type Table<T: Owned> {
  name: Text,
  // The catalog numbers a table when it first needs it.
  number: Size? = none,
  values: Map<RecordId, T> = Map(),
}

// The name is used in messages.
pub fn Table.new(take name: Text) -> Table<T> { Table { name } }

// Says which field of your record of tables is the table of T. Both members have to name the same
// field, and do nothing else.
pub trait Holds<T: Owned>: Owned {
  table(self) -> read Table<T> uses nothing
  edit_table(edit self, change: fn(edit Table<T>)) uses nothing
}

// Owns a set of tables. A call that fails changes nothing.
pub type Catalog<Tables: Owned> { tables: Tables, graph: Graph }

pub fn Catalog.new(take tables: Tables) -> Catalog<Tables> { Catalog { tables, graph: Graph() } }

// Adds a record to the table of its type, and returns an id that no other record has had.
pub fn Catalog.insert<Tables: Holds<T>, T: Owned>(edit self, take value: T) -> Id<T> {
  record = @graph.insert(@enroll<T>())

  // A closure can't move what it captures, but it can empty an optional.
  var unstored: T? = value
  @tables.edit_table((edit table) => {
    table.values[record] = unstored.take() else panic("edit_table calls its closure only once")
  })

  Id { record }
}

// Lets `change` edit a record's value in place.
pub fn Catalog.update<Tables: Holds<T>, T: Owned>(
  edit self,
  id: Id<T>,
  change: pure fn(edit T) uses nothing,
) fails Missing {
  @graph.check_exists(id.record)
  @tables.edit_table((edit table) => change(edit table.values[id.record]))
}

pub fn Catalog.get<Tables: Holds<T>, T: Owned>(self, id: Id<T>) -> read T? {
  @table<T>().values.get(id.record)
}

pub fn Catalog.has<Tables: Holds<T>, T: Owned>(self, id: Id<T>) -> Bool {
  @table<T>().values.has(id.record)
}

pub fn Catalog.count<Tables: Holds<T>, T: Owned>(self) -> Size { @table<T>().values.size }

// Returns the ids of all the records of type T, oldest first.
pub fn Catalog.ids<Tables: Holds<T>, T: Owned>(self) -> List<Id<T>> {
  oldest_first<T>(@table<T>().values.keys())
}

fn Catalog.table<Tables: Holds<T>, T: Owned>(self) -> read Table<T> { @tables.table() }

// Returns the number of T's table, and first gives it one if it has none.
fn Catalog.enroll<Tables: Holds<T>, T: Owned>(edit self) -> Size {
  if @table<T>().number is some(number) { return number }
  number = @graph.add_table(@tables.table().name)
  @tables.edit_table((edit table) => table.number = number)
  number
}

fn oldest_first<T>(take records: List<RecordId>) -> List<Id<T>> {
  var sorted = take records
  sorted.sort_by_int(record => record.number)
  sorted.map(record => Id<T> { record })
}
