// What a catalog does with an id or a link from another catalog.

import tables { Catalog, Link, Missing }
import ./helpers { expect_unknown_link }
import ./shop { Customer, Invoice, Order, Shop, empty_shop }

test "deleting another catalog's customer doesn't delete one of this catalog's orders" {
  var shop = empty_shop(), other = empty_shop()
  _ = shop.insert(Order { cents: 500 })
  stranger = other.insert(Customer { name: "Eve" })
  expect shop.plan_delete(stranger) fails Missing { record: stranger.record, .. }
}

type LinkUse = require_link | insert | set_link | clear_link | target | referrers

// The catalog has no orders, so each of these is valid for any link of its own.
fn use_link(take start: Catalog<Shop>, link: Link<Order, Customer>, how: LinkUse) {
  var shop = take start
  ann = shop.insert(Customer { name: "Ann" })
  match how {
    :require_link => shop.require_link(link)
    :insert => _ = shop.insert(Order { cents: 1 }, [link.to(ann)])
    :set_link => shop.set_link(link, shop.insert(Order { cents: 1 }), ann)
    :clear_link => shop.clear_link(link, shop.insert(Order { cents: 1 }))
    :target => _ = shop.target(link, shop.insert(Order { cents: 1 }))
    :referrers => _ = shop.referrers(link, ann)
  }
}

test "each method takes a link in its catalog's later copies, and panics anywhere else" {
  var home = empty_shop()
  if each(false, true) { _ = home.add_link<Invoice, Order>("bills", :block) }
  var elsewhere = if each(false, true) { copy home } else { empty_shop() }
  link = home.add_link<Order, Customer>("placed by", :cascade)

  // Its place there may be empty, or taken by a link that's just like it, or by a different one.
  is_alike = each(false, true)
  for _ in 0..each(0..3) {
    if is_alike {
      _ = elsewhere.add_link<Order, Customer>("placed by", :cascade)
    } else {
      _ = elsewhere.add_link<Customer, Invoice>("latest bill", :clear)
    }
  }

  how = each(LinkUse.all)
  use_link(home, link, how)
  expect_unknown_link(() => use_link(elsewhere, link, how))
}
