import tables { Missing, Stale }
import ./shop { Customer, Edit, Invoice, Note, Order, empty_shop, invoiced, make_edit, sample }

test "applying a plan deletes its records and clears its links" {
  var s = sample()
  s.shop.apply(s.shop.plan_delete(s.ann))
  expect s.shop.ids<Customer>() == [s.bob] and s.shop.count<Order>() == 0
  expect s.shop.get(s.ann) is none and s.shop.get(s.order) is none
  expect s.shop.target(s.referred_by, s.bob) is none and s.shop.target(s.placed_by, s.order) is none
  expect s.shop.referrers(s.referred_by, s.ann).is_empty()
}

test "a deleted record no longer refers to its target, or blocks it" {
  var s = sample()
  invoice = s.shop.insert(Invoice { cents: 500 }, [s.bills.to(s.order)])
  s.shop.apply(s.shop.plan_delete(invoice))
  expect s.shop.referrers(s.bills, s.order).is_empty()
  s.shop.apply(s.shop.plan_delete(s.order))
  expect s.shop.referrers(s.placed_by, s.ann).is_empty()
}

test "a deleted record's id is refused, and doesn't find a later record" {
  var s = sample()
  s.shop.apply(s.shop.plan_delete(s.bob))
  eve = s.shop.insert(Customer { name: "Eve" })
  expect eve != s.bob and not s.shop.has(s.bob)
  expect s.shop.set_link(s.placed_by, s.order, s.bob) fails Missing { .. }
  expect s.shop.insert(Order { cents: 1 }, [s.placed_by.to(s.bob)]) fails Missing { .. }
  expect s.shop.update(s.bob, (edit customer) => customer.name = "") fails Missing { .. }
  expect s.shop.plan_delete(s.bob) fails Missing { .. }
}

test "an id in a record's own field is only a value, which a deletion leaves alone" {
  var (s, _) = invoiced()
  note = s.shop.insert(Note { about: s.bob })
  plan = s.shop.plan_delete(s.bob)
  expect "{plan}" == "delete customers #2"
  s.shop.apply(plan)
  expect s.shop.get(note)?.about == s.bob and s.shop.get(s.bob) is none
}

test "every kind of edit makes a plan stale, even if it doesn't change the plan's effect" {
  var s = sample()
  invoice = s.shop.insert(Invoice { cents: 500 })
  plan = s.shop.plan_delete(invoice)
  make_edit(edit s, each(Edit.all))
  expect s.shop.apply(plan) fails Stale {}
  expect s.shop.has(invoice)
}

test "applying a plan that names no records makes other plans stale" {
  var (s, _) = invoiced()
  plan = s.shop.plan_delete(s.bob)
  s.shop.apply(s.shop.plan_delete_all([]))
  expect s.shop.apply(plan) fails Stale {}
}

test "all catalogs that have never been edited are in one state" {
  plan = empty_shop().plan_delete_all([])
  var other = empty_shop()
  other.apply(plan)
  expect other.apply(plan) fails Stale {}
}

test "a plan can be applied only once" {
  var s = sample()
  plan = s.shop.plan_delete(s.bob)
  s.shop.apply(plan)
  expect s.shop.apply(plan) fails Stale {}
}

test "other plans and refused edits don't make a plan stale" {
  var s = sample()
  s.shop.apply(s.shop.plan_delete(s.bob))
  plan = s.shop.plan_delete(s.ann)
  _ = s.shop.plan_delete(s.order)
  expect s.shop.set_link(s.placed_by, s.order, s.bob) fails Missing { .. }
  expect s.shop.insert(Order { cents: 1 }, [s.placed_by.to(s.bob)]) fails Missing { .. }
  s.shop.apply(plan)
  expect s.shop.count<Customer>() == 0
}

test "a plan is stale in a copy that drew the same stamp, if its effect would differ there" {
  var s = sample()
  var fork = copy s.shop
  Random.below.answer_next(7)
  s.shop.update(s.ann, (edit customer) => customer.name = "Anne")
  Random.below.answer_next(7)
  match each(0..3) {
    0 => _ = fork.insert(Order { cents: 1 }, [s.placed_by.to(s.ann)])
    1 => _ = fork.insert(Customer { name: "Eve" }, [s.referred_by.to(s.ann)])
    else => _ = fork.insert(Invoice { cents: 500 }, [s.bills.to(s.order)])
  }

  expect fork.apply(s.shop.plan_delete(s.ann)) fails Stale {}
  expect fork.has(s.ann)
}

test "a plan is stale in another catalog, even one that was built in the same way" {
  var first = sample(), second = sample()
  expect second.shop.apply(first.shop.plan_delete(first.bob)) fails Stale {}
}
