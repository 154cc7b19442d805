// What a catalog does with an id that it didn't give out: one from an edit that was undone, or from
// another catalog.

import tables { Missing }
import ./shop { Customer, Order, empty_shop }

test "the id of a record that was undone doesn't reach the one that takes its place" {
  var shop = empty_shop()
  placed_by = shop.add_link<Order, Customer>("placed by", :cascade)
  saved = copy shop
  bob = shop.insert(Customer { name: "Bob" })
  if each(false, true) { shop.apply(shop.plan_delete(bob)) }
  shop = saved
  eve = shop.insert(Customer { name: "Eve" })
  order = shop.insert(Order { cents: 500 }, [placed_by.to(eve)])

  expect shop.plan_delete(bob) fails Missing { record: bob.record, .. }
  expect shop.update(bob, (edit customer) => customer.name = "Robert") fails Missing { .. }
  expect shop.set_link(placed_by, order, bob) fails Missing { .. }
  expect shop.insert(Order { cents: 1 }, [placed_by.to(bob)]) fails Missing { .. }
  expect shop.get(bob) is none and shop.id_of<Customer>(bob.record) is none
  expect shop.referrers(placed_by, bob).is_empty() and shop.get(eve)?.name == "Eve"
}

test "deleting another catalog's customer doesn't delete one of this catalog's orders" {
  var shop = empty_shop(), other = empty_shop()
  _ = shop.insert(Order { cents: 500 })
  stranger = other.insert(Customer { name: "Eve" })
  expect shop.plan_delete(stranger) fails Missing { record: stranger.record, .. }
}
