import tables { Missing, Stale }
import ./shop { Customer, Invoice, Order, Sample, empty_shop, sample }

test "applying a plan deletes its records and clears its links" {
  var s = sample()
  s.shop.apply(s.shop.plan_delete(s.ann))
  expect s.shop.ids<Customer>() == [s.bob] and s.shop.count<Order>() == 0
  expect s.shop.get(s.ann) is none and s.shop.get(s.order) is none
  expect s.shop.target(s.referred_by, s.bob) is none and s.shop.target(s.placed_by, s.order) is none
  expect s.shop.referrers(s.referred_by, s.ann).is_empty()
}

test "a deleted record no longer refers to its target, or blocks it" {
  var s = sample()
  invoice = s.shop.insert(Invoice { cents: 500 }, [s.bills.to(s.order)])
  s.shop.apply(s.shop.plan_delete(invoice))
  expect s.shop.referrers(s.bills, s.order).is_empty()
  s.shop.apply(s.shop.plan_delete(s.order))
  expect s.shop.referrers(s.placed_by, s.ann).is_empty()
}

test "a deleted record's id is refused, and doesn't find a later record" {
  var s = sample()
  s.shop.apply(s.shop.plan_delete(s.bob))
  eve = s.shop.insert(Customer { name: "Eve" })
  expect eve != s.bob and not s.shop.has(s.bob)
  expect s.shop.set_link(s.placed_by, s.order, s.bob) fails Missing { .. }
  expect s.shop.insert(Order { cents: 1 }, [s.placed_by.to(s.bob)]) fails Missing { .. }
  expect s.shop.update(s.bob, (edit customer) => customer.name = "") fails Missing { .. }
  expect s.shop.plan_delete(s.bob) fails Missing { .. }
}

type Edit = insert | update | set_link | clear_link | add_link | require_link | apply

fn make_edit(edit s: Sample, change: Edit) {
  match change {
    :insert => _ = s.shop.insert(Customer { name: "Eve" })
    :update => s.shop.update(s.ann, (edit customer) => customer.name = "Anne")
    :set_link => s.shop.set_link(s.placed_by, s.order, s.bob)
    :clear_link => s.shop.clear_link(s.referred_by, s.bob)
    :add_link => _ = s.shop.add_link<Order, Order>("replaces", :clear)
    :require_link => s.shop.require_link(s.placed_by)
    :apply => s.shop.apply(s.shop.plan_delete(s.bob))
  }
}

test "every kind of edit makes a plan stale, even if it doesn't change the plan's effect" {
  var s = sample()
  invoice = s.shop.insert(Invoice { cents: 500 })
  plan = s.shop.plan_delete(invoice)
  make_edit(edit s, each(Edit.all))
  expect s.shop.apply(plan) fails Stale {}
  expect s.shop.has(invoice)
}

test "a plan can be applied only once" {
  var s = sample()
  plan = s.shop.plan_delete(s.bob)
  s.shop.apply(plan)
  expect s.shop.apply(plan) fails Stale {}
}

test "other plans and refused edits don't make a plan stale" {
  var s = sample()
  s.shop.apply(s.shop.plan_delete(s.bob))
  plan = s.shop.plan_delete(s.ann)
  _ = s.shop.plan_delete(s.order)
  expect s.shop.set_link(s.placed_by, s.order, s.bob) fails Missing { .. }
  expect s.shop.insert(Order { cents: 1 }, [s.placed_by.to(s.bob)]) fails Missing { .. }
  s.shop.apply(plan)
  expect s.shop.count<Customer>() == 0
}

test "a plan is stale in a copy that drew the same stamp, if its effect would differ there" {
  var s = sample()
  var fork = copy s.shop
  Random.below.answer_next(7)
  s.shop.update(s.ann, (edit customer) => customer.name = "Anne")
  Random.below.answer_next(7)
  match each(0..3) {
    0 => _ = fork.insert(Order { cents: 1 }, [s.placed_by.to(s.ann)])
    1 => _ = fork.insert(Customer { name: "Eve" }, [s.referred_by.to(s.ann)])
    else => _ = fork.insert(Invoice { cents: 500 }, [s.bills.to(s.order)])
  }

  expect fork.apply(s.shop.plan_delete(s.ann)) fails Stale {}
  expect fork.has(s.ann)
}

test "a plan for a record that was undone doesn't delete the one that takes its place" {
  var shop = empty_shop()
  saved = copy shop
  bob = shop.insert(Customer { name: "Bob" })
  plan = shop.plan_delete(bob)
  shop = saved
  eve = shop.insert(Customer { name: "Eve" })
  expect shop.apply(plan) fails Stale {}
  expect shop.get(eve)?.name == "Eve"
}

test "a plan is stale once any edit before it has been undone, whatever edit follows" {
  var s = sample()
  invoice = s.shop.insert(Invoice { cents: 500 })
  saved = copy s.shop
  make_edit(edit s, each(Edit.all))
  plan = s.shop.plan_delete(invoice)
  s.shop = saved
  expect s.shop.apply(plan) fails Stale {}

  make_edit(edit s, each(Edit.all))
  expect s.shop.apply(plan) fails Stale {}
  expect s.shop.has(invoice)
}

test "a plan can be applied again to a copy of the very state that it was made for" {
  var s = sample()
  saved = copy s.shop
  plan = s.shop.plan_delete(s.bob)
  s.shop.apply(plan)
  s.shop = saved
  s.shop.apply(plan)
  expect s.shop.ids<Customer>() == [s.ann]
}

test "a plan is stale in another catalog, even one that was built in the same way" {
  var first = sample(), second = sample()
  expect second.shop.apply(first.shop.plan_delete(first.bob)) fails Stale {}
}
