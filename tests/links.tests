import tables { LinkError, Missing }
import ./shop { Customer, Order, empty_shop }

test "a link can be set, moved and cleared, and is followed in both directions" {
  var shop = empty_shop()
  placed_by = shop.add_link<Order, Customer>("placed by", :cascade)
  ann = shop.insert(Customer { name: "Ann" })
  bob = shop.insert(Customer { name: "Bob" })
  first = shop.insert(Order { cents: 500 })
  second = shop.insert(Order { cents: 700 })
  expect shop.target(placed_by, first) is none

  shop.set_link(placed_by, second, ann)
  shop.set_link(placed_by, first, ann)
  expect shop.target(placed_by, first) == ann and shop.referrers(placed_by, ann) == [first, second]

  shop.set_link(placed_by, first, bob)
  expect shop.referrers(placed_by, ann) == [second] and shop.referrers(placed_by, bob) == [first]

  shop.clear_link(placed_by, first)
  expect shop.target(placed_by, first) is none and shop.referrers(placed_by, bob).is_empty()
}

test "two links between the same tables are independent" {
  var shop = empty_shop()
  ann = shop.insert(Customer { name: "Ann" })
  order = shop.insert(Order { cents: 500 })
  placed_by = shop.add_link<Order, Customer>("placed by", :cascade)
  gift_for = shop.add_link<Order, Customer>("gift for", :clear)
  shop.set_link(gift_for, order, ann)
  expect shop.target(gift_for, order) == ann and shop.target(placed_by, order) is none
}

test "a link can't be set from or to a record that the catalog doesn't have" {
  var shop = empty_shop()
  referred_by = shop.add_link<Customer, Customer>("referred by", :clear)
  ann = shop.insert(Customer { name: "Ann" })
  shop.set_link(referred_by, ann, ann)
  var other = copy shop
  bob = other.insert(Customer { name: "Bob" })

  expect shop.set_link(referred_by, ann, bob) fails Missing { record: bob.record, .. }
  expect shop.set_link(referred_by, bob, ann) fails Missing { record: bob.record, .. }
  expect shop.clear_link(referred_by, bob) fails Missing { record: bob.record, .. }
  expect shop.target(referred_by, ann) == ann and shop.referrers(referred_by, ann) == [ann]
}

test "another catalog's id can't make a link point into the wrong table" {
  var shop = empty_shop(), other = empty_shop()
  placed_by = shop.add_link<Order, Customer>("placed by", :cascade)
  Random.below.answer_next(7)
  order = shop.insert(Order { cents: 500 })

  // The two catalogs numbered their tables differently, and drew the same stamp.
  Random.below.answer_next(7)
  stranger = other.insert(Customer { name: "Eve" })
  expect stranger.record == order.record
  expect shop.set_link(placed_by, order, stranger) fails Missing { .. }
  expect shop.update(stranger, (edit customer) => customer.name = "") fails Missing { .. }
}

test "a record is inserted with all of its links, or not at all" {
  var shop = empty_shop()
  placed_by = shop.add_link<Order, Customer>("placed by", :cascade)
  gift_for = shop.add_link<Order, Customer>("gift for", :clear)
  ann = shop.insert(Customer { name: "Ann" })
  var other = copy shop
  stranger = other.insert(Customer { name: "Eve" })

  expect shop.insert(Order { cents: 1 }, [placed_by.to(ann), gift_for.to(stranger)]) fails Missing {
    record: stranger.record,
    ..,
  }

  expect shop.insert(Order { cents: 1 }, [
    gift_for.to(ann),
    gift_for.to(ann),
  ]) fails LinkError.given_twice("gift for")
  expect shop.count<Order>() == 0 and shop.referrers(placed_by, ann).is_empty()

  order = shop.insert(Order { cents: 1 }, [placed_by.to(ann)])
  expect shop.target(placed_by, order) == ann and shop.target(gift_for, order) is none
}

test "a required link can be moved, but not left out or cleared" {
  var shop = empty_shop()
  placed_by = shop.add_link<Order, Customer>("placed by", :cascade)
  shop.require_link(placed_by)
  ann = shop.insert(Customer { name: "Ann" })
  bob = shop.insert(Customer { name: "Bob" })
  expect shop.insert(Order { cents: 1 }) fails LinkError.required("placed by")

  order = shop.insert(Order { cents: 1 }, [placed_by.to(ann)])
  expect shop.clear_link(placed_by, order) fails LinkError.required("placed by")
  shop.set_link(placed_by, order, bob)
  expect shop.target(placed_by, order) == bob
}

test "a circular link can be required once every record has it" {
  var shop = empty_shop()
  paid_for_by = shop.add_link<Customer, Customer>("paid for by", :block)
  ann = shop.insert(Customer { name: "Ann" })
  expect shop.require_link(paid_for_by) fails LinkError.required("paid for by")

  shop.set_link(paid_for_by, ann, ann)
  shop.require_link(paid_for_by)
  expect shop.insert(Customer { name: "Bob" }) fails LinkError.required("paid for by")
}

test "a link that deletions clear can't be required" {
  var shop = empty_shop()
  gift_for = shop.add_link<Order, Customer>("gift for", :clear)
  expect shop.require_link(gift_for) fails LinkError.cleared_on_delete("gift for")
}
