// Which table a missing record is said to be in.

import ./shop { Customer, Invoice, Order, empty_shop, message_of }

test "an undone order is named as an order, even after invoices take its table's place" {
  var shop = empty_shop()
  _ = shop.insert(Customer { name: "Ann" })
  saved = copy shop
  order = shop.insert(Order { cents: 500 })
  shop = saved
  for _ in 0..2 {
    expect message_of(() => { _ = shop.plan_delete(order) }) == "orders #1 doesn't exist"
    var scratch = copy shop
    expect message_of(() => scratch.update(order, (edit it) => it.cents += 1))
      == "orders #1 doesn't exist"

    _ = shop.insert(Invoice { cents: 500 })
  }
}

test "another catalog's customer is named as a customer, in each call that takes her" {
  var home = empty_shop(), shop = empty_shop()
  ann = home.insert(Customer { name: "Ann" })
  placed_by = shop.add_link<Order, Customer>("placed by", :cascade)
  order = shop.insert(Order { cents: 500 })
  message = message_of(() => match each(0..6) {
    0 => shop.update(ann, (edit customer) => customer.name = "Anne")
    1 => _ = shop.plan_delete(ann)
    2 => _ = shop.plan_forced_delete(ann)
    3 => shop.set_link(placed_by, order, ann)
    4 => _ = shop.insert(Order { cents: 1 }, [placed_by.to(ann)])
    else => _ = empty_shop().plan_delete(ann)
  })

  expect message == "customers #1 doesn't exist"
}
