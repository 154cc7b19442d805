import tables { Missing }
import ./shop { Customer, Invoice, Order, empty_shop }

test "each type of record goes in its own table" {
  var shop = empty_shop()
  ann = shop.insert(Customer { name: "Ann" })
  order = shop.insert(Order { cents: 500 })
  bob = shop.insert(Customer { name: "Bob" })
  expect shop.get(ann)?.name == "Ann" and shop.get(bob)?.name == "Bob"
  expect shop.get(order) == Order { cents: 500 }
  expect shop.ids<Customer>() == [ann, bob] and shop.ids<Order>() == [order]
  expect shop.count<Customer>() == 2 and shop.count<Invoice>() == 0
  expect (ann.record.number, bob.record.number, order.record.number) == (1, 2, 1)
}

test "an update changes just its record" {
  var shop = empty_shop()
  first = shop.insert(Order { cents: 500 })
  second = shop.insert(Order { cents: 700 })
  shop.update(first, (edit order) => order.cents += 1)
  expect shop.get(first)?.cents == 501 and shop.get(second)?.cents == 700
}

test "a copy of a catalog doesn't see later records" {
  var shop = empty_shop()
  var snapshot = copy shop
  ann = shop.insert(Customer { name: "Ann" })
  expect shop.has(ann) and not snapshot.has(ann) and snapshot.get(ann) is none
  expect snapshot.update(ann, (edit customer) => customer.name = "Eve") fails Missing { .. }
}
