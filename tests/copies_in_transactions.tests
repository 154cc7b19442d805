// A copy that's made inside a transaction stays inside it.

import tables { Incomplete }
import ./firm { Department, open_firm }
import ./helpers { GaveUp, expect_panic }
import ./shop { Customer, customers_of, open_shop }

test "a copy can be put back in its own transaction, which still commits or rolls back" {
  var (shop, _) = open_shop()
  ann = shop.insert(Customer { name: "Ann" })
  is_committed = each(false, true)
  shop.transaction((edit tx) => {
    tx.update(ann, (edit customer) => customer.name = "Anne")
    saved = copy tx
    tx.apply(tx.plan_delete(ann))
    tx = saved
    _ = tx.insert(Customer { name: "Bob" })
    if not is_committed { fail GaveUp {} }
  }) catch GaveUp(_) {}

  expect customers_of(shop).join(", ") == if is_committed { "Anne #1, Bob #2" } else { "Ann #1" }
  expect not shop.is_in_transaction()
}

test "putting back a copy doesn't hide its gaps from the commit" {
  var (firm, _) = open_firm()
  expect firm.transaction((edit tx) => {
    sales = tx.insert(Department { name: "Sales" })
    saved = copy tx
    tx.apply(tx.plan_delete(sales))
    tx = saved
  }) fails Incomplete { .. }

  expect firm.count<Department>() == 0
}

test "a copy that outlives its transaction says that it's still inside, whatever it runs" {
  var (firm, _) = open_firm()
  var draft = firm.transaction((edit tx) => copy tx)
  _ = draft.transaction((edit tx) => tx.insert(Department { name: "Sales" }))
  expect draft.is_in_transaction()
  expect not firm.is_in_transaction() and firm.count<Department>() == 0
}

type Source = before | other_catalog | earlier_transaction | inner | outer

fn replace_catalog(source: Source, is_failing: Bool) {
  var (shop, _) = open_shop()
  before = copy shop
  earlier = shop.transaction((edit tx) => copy tx)
  shop.transaction((edit tx) => {
    match source {
      :before => tx = before
      :other_catalog => tx = open_shop().0
      :earlier_transaction => tx = earlier
      :inner => tx = tx.transaction((edit inner) => copy inner)
      :outer => {
        outer = copy tx
        tx.transaction((edit inner) => {
          inner = outer
          if is_failing { fail GaveUp {} }
        })
      }
    }

    if is_failing { fail GaveUp {} }
  })
}

test "a transaction panics if its block ends with any other catalog in place" {
  source = each(Source.all)
  is_failing = each(false, true)
  expect_panic(
    "the catalog was replaced by one from outside its transaction",
    () => replace_catalog(source, is_failing),
  )
}
