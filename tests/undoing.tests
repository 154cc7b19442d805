// What putting back a copy does to the plans, ids and links from the edits that it undoes.

import tables { Missing, Stale }
import ./helpers { expect_unknown_link, message_of }
import ./shop { Customer, Edit, Invoice, Order, empty_shop, make_edit, sample }

test "a plan for a record that was undone doesn't delete the one that takes its place" {
  var shop = empty_shop()
  saved = copy shop
  bob = shop.insert(Customer { name: "Bob" })
  plan = shop.plan_delete(bob)
  shop = saved
  eve = shop.insert(Customer { name: "Eve" })
  expect shop.apply(plan) fails Stale {}
  expect shop.get(eve)?.name == "Eve"
}

test "a plan is stale once any edit before it has been undone, whatever edit follows" {
  var s = sample()
  invoice = s.shop.insert(Invoice { cents: 500 })
  saved = copy s.shop
  make_edit(edit s, each(Edit.all))
  plan = s.shop.plan_delete(invoice)
  s.shop = saved
  expect s.shop.apply(plan) fails Stale {}

  make_edit(edit s, each(Edit.all))
  expect s.shop.apply(plan) fails Stale {}
  expect s.shop.has(invoice)
}

test "a plan can be applied again to a copy of the very state that it was made for" {
  var s = sample()
  saved = copy s.shop
  plan = s.shop.plan_delete(s.bob)
  s.shop.apply(plan)
  s.shop = saved
  s.shop.apply(plan)
  expect s.shop.ids<Customer>() == [s.ann]
}

test "the id of a record that was undone doesn't reach the one that takes its place" {
  var shop = empty_shop()
  placed_by = shop.add_link<Order, Customer>("placed by", :cascade)
  saved = copy shop
  bob = shop.insert(Customer { name: "Bob" })
  if each(false, true) { shop.apply(shop.plan_delete(bob)) }
  shop = saved
  eve = shop.insert(Customer { name: "Eve" })
  order = shop.insert(Order { cents: 500 }, [placed_by.to(eve)])

  expect shop.plan_delete(bob) fails Missing { record: bob.record, .. }
  expect shop.update(bob, (edit customer) => customer.name = "Robert") fails Missing { .. }
  expect shop.set_link(placed_by, order, bob) fails Missing { .. }
  expect shop.insert(Order { cents: 1 }, [placed_by.to(bob)]) fails Missing { .. }
  expect shop.get(bob) is none and shop.id_of<Customer>(bob.record) is none
  expect shop.referrers(placed_by, bob).is_empty() and shop.get(eve)?.name == "Eve"
}

test "an undone id is missing, even if the next insert's stamp differs from its own in one bit" {
  var shop = empty_shop()
  saved = copy shop
  Random.below.answer_next(0)
  undone = shop.insert(Order { cents: 1 })
  shop = saved
  Random.below.answer_next(1 << each(0..63))
  order = shop.insert(Order { cents: 2 })
  expect undone != order and shop.get(undone) is none
  expect shop.plan_delete(undone) fails Missing { .. }
}

test "an undone order is named as an order, even after invoices take its table's place" {
  var shop = empty_shop()
  _ = shop.insert(Customer { name: "Ann" })
  saved = copy shop
  order = shop.insert(Order { cents: 500 })
  shop = saved
  for _ in 0..2 {
    expect message_of(() => { _ = shop.plan_delete(order) }) == "orders #1 doesn't exist"
    var scratch = copy shop
    expect message_of(() => scratch.update(order, (edit it) => it.cents += 1))
      == "orders #1 doesn't exist"

    _ = shop.insert(Invoice { cents: 500 })
  }
}

test "a link that was undone doesn't set the one that takes its place" {
  expect_unknown_link(() => {
    var shop = empty_shop()
    ann = shop.insert(Customer { name: "Ann" })
    order = shop.insert(Order { cents: 500 })
    saved = copy shop
    gift_for = shop.add_link<Order, Customer>("gift for", :block)
    shop = saved
    _ = shop.add_link<Order, Customer>("placed by", :cascade)
    shop.set_link(gift_for, order, ann)
  })
}
