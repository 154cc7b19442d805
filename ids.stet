// The untyped ids that the rest of the package works with, and the names that people see for them.

// A record in any table. Each table numbers its records from 1. Other catalogs use the same
// numbers, and so does this one after an undo, so an id also has the stamp of the edit that made
// it.
pub type RecordId { internal table: u32, internal stamp: Int, pub readonly number: Int }

RecordId is Equal

internal fn RecordId.new(table: Size, number: Int, stamp: Int) -> RecordId {
  RecordId { table: u32(table), stamp, number }
}

// As in "orders #7".
internal fn RecordId.label(self, table_name: Str?) -> Text {
  name = table_name else return "#{@number} of an unknown table"
  "{name} #{@number}"
}

// A declared link, between any two tables. Like a record's id, it has the stamp of the edit that
// made it.
pub type LinkId { internal number: Size, internal stamp: Int }

LinkId is Equal

internal fn LinkId.new(number: Size, stamp: Int) -> LinkId { LinkId { number, stamp } }

// One record's link to another.
pub data Reference { referrer: RecordId, link: LinkId, target: RecordId }

// A record, and a required link that it lacks.
pub data Gap { record: RecordId, link: LinkId }

// The names of a catalog's tables and links, in the order of their numbers.
internal data Names { tables: List<Text> = [], links: List<Text> = [] }

internal fn Names.table(self, number: Size) -> Str? { @tables.get(number) }

internal fn Names.record(self, record: RecordId) -> Text { record.label(@table(record.table)) }

internal fn Names.link(self, link: LinkId) -> Str { @links[link.number] }

// As in "orders #7 (placed by: customers #2)".
internal fn Names.reference(self, reference: Reference) -> Text {
  "{@record(reference.referrer)} ({@link(reference.link)}: {@record(reference.target)})"
}
