// What a catalog does with an id or a link that it didn't give out: one from an edit that was
// undone, or from another catalog.

import tables { Catalog, Link, Missing }
import ./helpers { expect_unknown_link }
import ./shop { Customer, Invoice, Order, Shop, empty_shop }

test "the id of a record that was undone doesn't reach the one that takes its place" {
  var shop = empty_shop()
  placed_by = shop.add_link<Order, Customer>("placed by", :cascade)
  saved = copy shop
  bob = shop.insert(Customer { name: "Bob" })
  if each(false, true) { shop.apply(shop.plan_delete(bob)) }
  shop = saved
  eve = shop.insert(Customer { name: "Eve" })
  order = shop.insert(Order { cents: 500 }, [placed_by.to(eve)])

  expect shop.plan_delete(bob) fails Missing { record: bob.record, .. }
  expect shop.update(bob, (edit customer) => customer.name = "Robert") fails Missing { .. }
  expect shop.set_link(placed_by, order, bob) fails Missing { .. }
  expect shop.insert(Order { cents: 1 }, [placed_by.to(bob)]) fails Missing { .. }
  expect shop.get(bob) is none and shop.id_of<Customer>(bob.record) is none
  expect shop.referrers(placed_by, bob).is_empty() and shop.get(eve)?.name == "Eve"
}

test "deleting another catalog's customer doesn't delete one of this catalog's orders" {
  var shop = empty_shop(), other = empty_shop()
  _ = shop.insert(Order { cents: 500 })
  stranger = other.insert(Customer { name: "Eve" })
  expect shop.plan_delete(stranger) fails Missing { record: stranger.record, .. }
}

test "a link that was undone doesn't set the one that takes its place" {
  expect_unknown_link(() => {
    var shop = empty_shop()
    ann = shop.insert(Customer { name: "Ann" })
    order = shop.insert(Order { cents: 500 })
    saved = copy shop
    gift_for = shop.add_link<Order, Customer>("gift for", :block)
    shop = saved
    _ = shop.add_link<Order, Customer>("placed by", :cascade)
    shop.set_link(gift_for, order, ann)
  })
}

type LinkUse = require_link | insert | set_link | clear_link | target | referrers

// The catalog has no orders, so each of these is valid for any link of its own.
fn use_link(take start: Catalog<Shop>, link: Link<Order, Customer>, how: LinkUse) {
  var shop = take start
  ann = shop.insert(Customer { name: "Ann" })
  match how {
    :require_link => shop.require_link(link)
    :insert => _ = shop.insert(Order { cents: 1 }, [link.to(ann)])
    :set_link => shop.set_link(link, shop.insert(Order { cents: 1 }), ann)
    :clear_link => shop.clear_link(link, shop.insert(Order { cents: 1 }))
    :target => _ = shop.target(link, shop.insert(Order { cents: 1 }))
    :referrers => _ = shop.referrers(link, ann)
  }
}

test "each method takes a link in its catalog's later copies, and panics anywhere else" {
  var home = empty_shop()
  if each(false, true) { _ = home.add_link<Invoice, Order>("bills", :block) }
  var elsewhere = if each(false, true) { copy home } else { empty_shop() }
  link = home.add_link<Order, Customer>("placed by", :cascade)

  // Its place there may be empty, or taken by a link that's just like it, or by a different one.
  is_alike = each(false, true)
  for _ in 0..each(0..3) {
    if is_alike {
      _ = elsewhere.add_link<Order, Customer>("placed by", :cascade)
    } else {
      _ = elsewhere.add_link<Customer, Invoice>("latest bill", :clear)
    }
  }

  how = each(LinkUse.all)
  use_link(home, link, how)
  expect_unknown_link(() => use_link(elsewhere, link, how))
}

test "an undone id is missing, even if the next insert's stamp differs from its own in one bit" {
  var shop = empty_shop()
  saved = copy shop
  Random.below.answer_next(0)
  undone = shop.insert(Order { cents: 1 })
  shop = saved
  Random.below.answer_next(1 << each(0..63))
  order = shop.insert(Order { cents: 2 })
  expect undone != order and shop.get(undone) is none
  expect shop.plan_delete(undone) fails Missing { .. }
}
