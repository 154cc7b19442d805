// A wrong `Holds` line has to panic at the first edit that it misdirects.

import tables { Catalog, Holds, Table }
import ./helpers { expect_panic }

data Note { words: Int }

type Mistake = other_field | a_copy | no_call | two_calls | both_fields

// The line is right until the table has `wrong_from` edits behind it.
data Desk {
  mistake: Mistake,
  wrong_from: Int,
  edits: Int = 0,
  notes: Table<Note> = Table.new("notes"),
  drafts: Table<Note> = Table.new("drafts"),
}

Desk is Holds<Note> {
  fn table(self) -> read Table<Note> { @notes }

  fn edit_table(edit self, change: fn(edit Table<Note>)) {
    @edits += 1
    if @edits <= @wrong_from { return change(edit @notes) }
    match @mistake {
      :other_field => {
        @drafts = @notes
        change(edit @drafts)
      }
      :a_copy => {
        var scratch = copy @notes
        change(edit scratch)
      }
      :no_call => {}
      :two_calls => for _ in 0..2 { change(edit @notes) }
      :both_fields => {
        change(edit @notes)
        change(edit @drafts)
      }
    }
  }
}

// Makes the first `count` of the four kinds of edit that reach a table.
fn make_edits(take desk: Desk, count: Int) {
  var catalog = Catalog.new(desk)
  if count == 0 { return }
  _ = catalog.add_link<Note, Note>("answers", :clear)
  if count == 1 { return }
  id = catalog.insert(Note { words: 1 })
  if count == 2 { return }
  catalog.update(id, (edit note) => note.words += 1)
  if count == 3 { return }
  catalog.apply(catalog.plan_delete(id))
}

test "a wrong Holds line is caught by whichever edit first meets it" {
  mistake = each(Mistake.all)
  wrong_from = each(0..4)
  make_edits(Desk { mistake, wrong_from }, wrong_from)

  message = match mistake {
    :two_calls | :both_fields => "a Holds line's `edit_table` has to call `change` only once"
    :other_field | :a_copy | :no_call =>
      "a Holds line's `edit_table` has to change the table that its `table` returns"
  }

  expect_panic(message, () => make_edits(Desk { mistake, wrong_from }, wrong_from + 1))
}
