// What a catalog does with an id or a link that it didn't give out: one from an edit that was
// undone, or from another catalog.

import runtime
import sim
import tables { Missing }
import tasks
import ./shop { Customer, Order, empty_shop }

fn expect_unknown_link<E: Copy>(call: concurrent fn() fails E) {
  sim.allow_panics(1)
  expect tasks.isolated(call) fails tasks.StopReport { .. }
  expect runtime.last_stop()?.message == "the link was declared in another catalog, or was undone"
}

test "the id of a record that was undone doesn't reach the one that takes its place" {
  var shop = empty_shop()
  placed_by = shop.add_link<Order, Customer>("placed by", :cascade)
  saved = copy shop
  bob = shop.insert(Customer { name: "Bob" })
  if each(false, true) { shop.apply(shop.plan_delete(bob)) }
  shop = saved
  eve = shop.insert(Customer { name: "Eve" })
  order = shop.insert(Order { cents: 500 }, [placed_by.to(eve)])

  expect shop.plan_delete(bob) fails Missing { record: bob.record, .. }
  expect shop.update(bob, (edit customer) => customer.name = "Robert") fails Missing { .. }
  expect shop.set_link(placed_by, order, bob) fails Missing { .. }
  expect shop.insert(Order { cents: 1 }, [placed_by.to(bob)]) fails Missing { .. }
  expect shop.get(bob) is none and shop.id_of<Customer>(bob.record) is none
  expect shop.referrers(placed_by, bob).is_empty() and shop.get(eve)?.name == "Eve"
}

test "deleting another catalog's customer doesn't delete one of this catalog's orders" {
  var shop = empty_shop(), other = empty_shop()
  _ = shop.insert(Order { cents: 500 })
  stranger = other.insert(Customer { name: "Eve" })
  expect shop.plan_delete(stranger) fails Missing { record: stranger.record, .. }
}

test "a link that was undone doesn't set the one that takes its place" {
  expect_unknown_link(() => {
    var shop = empty_shop()
    ann = shop.insert(Customer { name: "Ann" })
    order = shop.insert(Order { cents: 500 })
    saved = copy shop
    gift_for = shop.add_link<Order, Customer>("gift for", :block)
    shop = saved
    _ = shop.add_link<Order, Customer>("placed by", :cascade)
    shop.set_link(gift_for, order, ann)
  })
}
