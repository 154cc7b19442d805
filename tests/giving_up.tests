// A block that returns anything commits, and only a failure rolls it back.

import tables { Catalog, Id }
import ./shop { Order, Shop, empty_shop, invoiced }

data NoSuchOrder {}

// The first order has 1,000 cents, and the second has none.
fn two_orders() -> (Catalog<Shop>, Id<Order>, Id<Order>) {
  var shop = empty_shop()
  from = shop.insert(Order { cents: 1000 })
  to = shop.insert(Order { cents: 0 })
  (shop, from, to)
}

// This is README.md's example.
fn transfer(edit shop: Catalog<Shop>, from: Id<Order>, to: Id<Order>) -> Int {
  shop.transaction((edit tx) => {
    tx.update(from, (edit order) => order.cents -= 300)
    cents = tx.get(to)?.cents else fail NoSuchOrder {}
    tx.update(to, (edit order) => order.cents += 300)
    cents + 300
  })
}

test "a block that gives up by returning none commits what it has done" {
  var (shop, from, to) = two_orders()
  shop.apply(shop.plan_delete(to))
  total = shop.transaction((edit tx) => {
    tx.update(from, (edit order) => order.cents -= 300)
    cents = tx.get(to)?.cents else return none
    tx.update(to, (edit order) => order.cents += 300)
    cents + 300
  })

  expect total is none and shop.get(from)?.cents == 700
}

test "a block that returns false commits too" {
  var (s, _) = invoiced()
  answer = s.shop.transaction((edit tx) => {
    tx.update(s.bob, (edit customer) => customer.name = "Rob")
    false
  })

  expect not answer and s.shop.get(s.bob)?.name == "Rob"
}

test "a block that fails on a missing record is undone" {
  var (shop, from, to) = two_orders()
  shop.apply(shop.plan_delete(to))
  expect transfer(edit shop, from, to) fails NoSuchOrder {}
  expect shop.get(from)?.cents == 1000
}

test "that block commits if it finds the record" {
  var (shop, from, to) = two_orders()
  expect transfer(edit shop, from, to) == 300
  expect shop.get(from)?.cents == 700 and shop.get(to)?.cents == 300
}
