// A wrong `Holds` line has to panic at the first edit that it misdirects.

import tables { Catalog, Holds, Table }
import ./helpers { expect_panic }

data Letter { words: Int }

type Mistake = other_field | a_copy | no_call | two_calls | both_fields

// The line is right until the table has `wrong_from` edits behind it.
data Desk {
  mistake: Mistake,
  wrong_from: Int,
  edits: Int = 0,
  letters: Table<Letter> = Table.new("letters"),
  drafts: Table<Letter> = Table.new("drafts"),
}

Desk is Holds<Letter> {
  fn table(self) -> read Table<Letter> { @letters }

  fn edit_table(edit self, change: fn(edit Table<Letter>)) {
    @edits += 1
    if @edits <= @wrong_from { return change(edit @letters) }
    match @mistake {
      :other_field => {
        @drafts = @letters
        change(edit @drafts)
      }
      :a_copy => {
        var scratch = copy @letters
        change(edit scratch)
      }
      :no_call => {}
      :two_calls => for _ in 0..2 { change(edit @letters) }
      :both_fields => {
        change(edit @letters)
        change(edit @drafts)
      }
    }
  }
}

// Makes the first `count` of the four kinds of edit that reach a table.
fn make_edits(take desk: Desk, count: Int) {
  var catalog = Catalog.new(desk)
  if count == 0 { return }
  _ = catalog.add_link<Letter, Letter>("answers", :clear)
  if count == 1 { return }
  id = catalog.insert(Letter { words: 1 })
  if count == 2 { return }
  catalog.update(id, (edit letter) => letter.words += 1)
  if count == 3 { return }
  catalog.apply(catalog.plan_delete(id))
}

test "a wrong Holds line is caught by whichever edit first meets it" {
  mistake = each(Mistake.all)
  wrong_from = each(0..4)
  make_edits(Desk { mistake, wrong_from }, wrong_from)

  message = match mistake {
    :two_calls | :both_fields => "a Holds line's `edit_table` has to call `change` only once"
    :other_field | :a_copy | :no_call =>
      "a Holds line's `edit_table` has to change the table that its `table` returns"
  }

  expect_panic(message, () => make_edits(Desk { mistake, wrong_from }, wrong_from + 1))
}
