// What a rollback means for plans and links.

import tables { Link, Plan, Stale }
import ./helpers { expect_unknown_link, roll_back }
import ./shop { Customer, Invoice, Order, invoiced, sample }

test "beginning and committing don't make a plan stale" {
  var s = sample()
  before = s.shop.plan_delete(s.bob)
  s.shop.transaction((edit tx) => tx.transaction((edit _) => {}))
  inside = s.shop.transaction((edit tx) => {
    tx.apply(before)
    tx.plan_delete(s.order)
  })

  s.shop.apply(inside)
  expect s.shop.ids<Customer>() == [s.ann] and s.shop.count<Order>() == 0
}

test "a plan that was applied and rolled back is good again, and a new one reads the same" {
  var s = sample()
  var orders = [s.order].list()
  for cents in 0..4 {
    orders.push(s.shop.insert(Order { cents }, [s.placed_by.to(s.ann)]))
  }

  plan = s.shop.plan_delete(s.ann)
  order = each(orders)
  how = each(0..5)
  roll_back(edit s.shop, (edit tx) => match how {
    0 => tx.apply(plan)
    1 => tx.apply(tx.plan_delete(order))
    2 => tx.clear_link(s.placed_by, order)
    3 => tx.set_link(s.placed_by, order, s.bob)
    else => tx.set_link(s.placed_by, order, s.ann)
  })

  expect "{s.shop.plan_delete(s.ann)}" == "{plan}"
  s.shop.apply(plan)
  expect s.shop.count<Order>() == 0
}

test "a plan reads the same after a rollback of so many deletions that its lists had shrunk" {
  var (s, _) = invoiced()
  for _ in 0..200 { _ = s.shop.insert(Order {}, [s.placed_by.to(s.bob)]) }
  plan = s.shop.plan_delete(s.bob)
  roll_back(edit s.shop, (edit tx) => {
    for order in tx.referrers(s.placed_by, s.bob) {
      if order.record.number != 100 { tx.apply(tx.plan_delete(order)) }
    }
  })

  expect "{plan}".lines().size == 201 and "{s.shop.plan_delete(s.bob)}" == "{plan}"
  s.shop.apply(plan)
  expect s.shop.ids<Order>() == [s.order]
}

test "a plan from an edit that was rolled back stays stale, even if the same stamp is drawn again" {
  var s = sample(), plans = List<Plan>()
  roll_back(edit s.shop, (edit tx) => {
    Random.below.answer_next(7)
    tx.update(s.ann, (edit customer) => customer.name = "Anne")
    plans.push(tx.plan_delete(s.bob))
  })

  for _ in 0..3 {
    expect s.shop.apply(plans[0]) fails Stale {}
    Random.below.answer_next(7)
    s.shop.update(s.ann, (edit customer) => customer.name = "Anne")
  }
}

test "a rollback undoes a new requirement, and keeps an old one that was asked for again" {
  var s = sample()
  s.shop.require_link(s.bills)
  roll_back(edit s.shop, (edit tx) => {
    tx.require_link(s.placed_by)
    tx.require_link(s.bills)
  })

  _ = s.shop.insert(Order { cents: 1 })
  expect s.shop.insert(Invoice { cents: 1 }) fails :required("bills")
}

test "a link that was rolled back panics, and its name isn't given to the next one" {
  is_replaced = each(false, true)
  expect_unknown_link(() => {
    var s = sample(), undone = List<Link<Order, Customer>>()
    roll_back(edit s.shop, (edit tx) => undone.push(tx.add_link<Order, Customer>("for", :clear)))
    if is_replaced {
      gift_for = s.shop.add_link<Order, Customer>("gift for", :clear)
      expect s.shop.require_link(gift_for) fails :cleared_on_delete("gift for")
    }

    s.shop.set_link(undone[0], s.order, s.ann)
  })
}
