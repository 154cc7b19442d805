// Why an edit or a commit is refused. The refusals of a deletion are in deletion.stet.

import ./ids { Gap, Names, RecordId }

// The record was deleted, or its insert was undone by a rollback or with a copy, or its id came
// from another catalog.
pub type Missing { pub readonly record: RecordId, label: Text }

// An id that was undone, or is another catalog's, may number its table differently. So the caller
// says which table it's meant for.
internal fn Missing.new(record: RecordId, table_name: Str?) -> Missing {
  Missing { record, label: record.label(table_name) }
}

Missing is Shown {
  fn text(self) -> Text { "{@label} doesn't exist" }
}

// Each case holds the link's name.
//   required           A record would lack a required link.
//   cleared_on_delete  A link that a deletion clears can't be required.
//   given_twice        A new record was given two targets for one link.
pub type LinkError = required(Text) | cleared_on_delete(Text) | given_twice(Text)

LinkError is Shown {
  fn text(self) -> Text {
    match self {
      :required(link) => "a record would lack the required link \"{link}\""
      :cleared_on_delete(link) =>
        "the link \"{link}\" can't be required, since a deletion clears it"
      :given_twice(link) => "the link \"{link}\" was given twice"
    }
  }
}

// A transaction would have left records without links that are required, so it was rolled back.
pub type Incomplete {
  // In the order that the links were declared, and then oldest record first.
  pub readonly gaps: List<Gap>,
  names: Frozen<Names>,
}

internal fn Incomplete.new(take gaps: List<Gap>, take names: Frozen<Names>) -> Incomplete {
  Incomplete { gaps, names }
}

Incomplete is Shown {
  fn text(self) -> Text {
    gaps = @gaps.map(gap => "{@names.record(gap.record)} lacks \"{@names.link(gap.link)}\"")
    "can't commit without the required links: {gaps.join(", ")}"
  }
}
