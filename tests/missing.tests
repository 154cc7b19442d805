// Which table a missing record is said to be in.

import clock { FakeRandom }
import tables { Catalog, Holds, Id }
import ./helpers { message_of, roll_back }
import ./shop { Customer, Invoice, Order, Shop, empty_shop }

test "another catalog's customer is named as a customer, in each call that takes her" {
  var home = empty_shop(), shop = empty_shop()
  ann = home.insert(Customer { name: "Ann" })
  placed_by = shop.add_link<Order, Customer>("placed by", :cascade)
  order = shop.insert(Order { cents: 500 })
  message = message_of(() => match each(0..6) {
    0 => shop.update(ann, (edit customer) => customer.name = "Anne")
    1 => _ = shop.plan_delete(ann)
    2 => _ = shop.plan_forced_delete(ann)
    3 => shop.set_link(placed_by, order, ann)
    4 => _ = shop.insert(Order { cents: 1 }, [placed_by.to(ann)])
    else => _ = empty_shop().plan_delete(ann)
  })

  expect message == "customers #1 doesn't exist"
}

test "without its type, another catalog's record is named by the table in the same position" {
  var home = empty_shop(), shop = empty_shop()
  ann = home.insert(Customer { name: "Ann" })
  order = home.insert(Order { cents: 500 })
  _ = shop.insert(Invoice { cents: 500 })
  expect message_of(() => { _ = shop.plan_delete_all([ann.record]) }) == "invoices #1 doesn't exist"
  expect message_of(() => { _ = shop.plan_delete_all([order.record]) })
    == "#1 of an unknown table doesn't exist"
}

type Kind = customer | order | invoice
type Fate = deleted | rolled_back | undone | from_elsewhere

// A catalog numbers its tables in the order that it first uses them.
fn insert_all(edit shop: Catalog<Shop>, kinds: [Kind]) {
  for kind in kinds {
    match kind {
      :customer => _ = shop.insert(Customer { name: "Ann" })
      :order => _ = shop.insert(Order { cents: 1 })
      :invoice => _ = shop.insert(Invoice { cents: 1 })
    }
  }
}

// Returns an id that the catalog doesn't have.
fn lose<Tables: Holds<T> + Copy, T: Owned + Copy>(
  edit shop: Catalog<Tables>,
  edit elsewhere: Catalog<Tables>,
  value: T,
  fate: Fate,
) -> Id<T> {
  match fate {
    :deleted => {
      id = shop.insert(value)
      shop.apply(shop.plan_delete(id))
      id
    }
    :rolled_back => {
      var ids = List<Id<T>>()
      roll_back(edit shop, (edit tx) => ids.push(tx.insert(value)))
      ids[0]
    }
    :undone => {
      saved = copy shop
      id = shop.insert(value)
      shop = saved
      id
    }
    :from_elsewhere => elsewhere.insert(value)
  }
}

// Gives the id to each call that takes one and can fail. The first two don't use its table.
fn expect_named<Tables: Holds<T> + Holds<Customer>, T: Owned>(
  edit shop: Catalog<Tables>,
  id: Id<T>,
  message: Str,
) {
  expect message_of(() => { _ = shop.plan_delete(id) }) == message
  expect message_of(() => { _ = shop.plan_forced_delete(id) }) == message
  expect message_of(() => shop.update(id, (edit _) => {})) == message

  bob = shop.insert(Customer { name: "Bob" })
  owner = shop.add_link<T, Customer>("owner", :clear)
  favorite = shop.add_link<Customer, T>("favorite", :clear)
  expect message_of(() => shop.set_link(owner, id, bob)) == message
  expect message_of(() => shop.clear_link(owner, id)) == message
  expect message_of(() => shop.set_link(favorite, bob, id)) == message
  expect message_of(() => { _ = shop.insert(Customer { name: "Cy" }, [favorite.to(id)]) })
    == message
}

test "every call names a missing id by its type's table, whatever tables were used and when" (
  earlier: List<Kind>,
  later: List<Kind>,
  used_elsewhere: List<Kind>,
  fate: Fate,
) with Random = FakeRandom.new() {
  var shop = empty_shop(), elsewhere = empty_shop()
  insert_all(edit shop, earlier)
  insert_all(edit elsewhere, used_elsewhere)
  order = lose(edit shop, edit elsewhere, Order { cents: 1 }, fate)
  insert_all(edit shop, later)

  message = "orders #{order.record.number} doesn't exist"
  if fate is :deleted | :rolled_back {
    expect message_of(() => { _ = shop.plan_delete_all([order.record]) }) == message
    expect message_of(() => { _ = shop.plan_forced_delete_all([order.record]) }) == message
  }

  expect_named(edit shop, order, message)
}
