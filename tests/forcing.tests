// A forced plan clears the links that would block it.

import tables { Blocked, Gap, Id, Incomplete, RecordId, Stale }
import ./helpers { deleted_by, message_of, reference, roll_back }
import ./shop { Customer, Invoice, Order, Sample, invoiced }

fn expect_untouched(s: Sample, invoice: Id<Invoice>) {
  expect s.shop.ids<Customer>() == [s.ann, s.bob]
  expect s.shop.ids<Order>() == [s.order] and s.shop.ids<Invoice>() == [invoice]
  expect s.shop.target(s.placed_by, s.order) == s.ann
  expect s.shop.target(s.referred_by, s.bob) == s.ann
  expect s.shop.target(s.bills, invoice) == s.order
  expect s.shop.target(s.sent_to, invoice) == s.ann
  expect message_of(() => { _ = s.shop.plan_delete(s.ann) })
    == "can't delete customers #1: it's blocked by invoices #1 (sent to: customers #1)"
}

fn expect_erased(s: Sample, invoice: Id<Invoice>) {
  expect s.shop.ids<Customer>() == [s.bob]
  expect s.shop.count<Order>() == 0 and s.shop.ids<Invoice>() == [invoice]
  expect s.shop.get(s.bob)?.name == "Bob" and s.shop.get(invoice)?.cents == 500
  expect s.shop.target(s.referred_by, s.bob) is none
  expect s.shop.target(s.bills, invoice) is none and s.shop.target(s.sent_to, invoice) is none
}

test "a forced plan lists the blocking links by themselves, and changes nothing" {
  (s, invoice) = invoiced()
  plan = s.shop.plan_forced_delete(s.ann)
  expect_untouched(s, invoice)
  expect plan.cleared == [reference(s.bob, s.referred_by, s.ann)]
  expect plan.blocking
    == [reference(invoice, s.sent_to, s.ann), reference(invoice, s.bills, s.order)]
  expect "{plan}" == """
    delete customers #1
    delete orders #1 (placed by: customers #1)
    clear the link of customers #2 (referred by: customers #1)
    clear the blocking link of invoices #1 (sent to: customers #1)
    clear the blocking link of invoices #1 (bills: orders #1)
    """
}

test "a forced plan that nothing blocks is just like the ordinary one" {
  (s, invoice) = invoiced()
  expect "{s.shop.plan_forced_delete(s.bob)}" == "delete customers #2"

  both = [s.ann.record, invoice.record]
  plan = s.shop.plan_forced_delete_all(both)
  expect deleted_by(plan) == [s.ann.record, invoice.record, s.order.record]
  expect plan.cleared == [reference(s.bob, s.referred_by, s.ann)] and plan.blocking.is_empty()
  expect "{plan}" == "{s.shop.plan_delete_all(both)}"
  expect "{s.shop.plan_forced_delete_all([])}" == "delete nothing"
}

test "the blocking links that point nearest to any named record come first" {
  var (s, invoice) = invoiced()
  other = s.shop.insert(Invoice { cents: 1 }, [s.sent_to.to(s.bob)])
  expect s.shop.plan_forced_delete_all([s.ann.record, s.bob.record, s.ann.record]).blocking == [
    reference(invoice, s.sent_to, s.ann),
    reference(other, s.sent_to, s.bob),
    reference(invoice, s.bills, s.order),
  ]
}

test "a forced plan can't name a record that's missing" {
  var (s, _) = invoiced()
  s.shop.apply(s.shop.plan_delete(s.bob))
  expect message_of(() => { _ = s.shop.plan_forced_delete(s.bob) }) == "customers #2 doesn't exist"
}

test "applying a forced plan keeps the records that blocked it, and clears their links" {
  var (s, invoice) = invoiced()
  plan = s.shop.plan_forced_delete(s.ann)
  if each(false, true) {
    s.shop.transaction((edit tx) => tx.apply(plan))
  } else {
    s.shop.apply(plan)
  }

  expect_erased(s, invoice)
}

test "forcing leaves a survivor's other links alone, and every link keeps its rule" {
  var (s, invoice) = invoiced()
  s.shop.set_link(s.sent_to, invoice, s.bob)
  plan = s.shop.plan_forced_delete(s.ann)
  expect "{plan}" == """
    delete customers #1
    delete orders #1 (placed by: customers #1)
    clear the link of customers #2 (referred by: customers #1)
    clear the blocking link of invoices #1 (bills: orders #1)
    """

  s.shop.apply(plan)
  expect s.shop.target(s.sent_to, invoice) == s.bob
  expect s.shop.plan_delete(s.bob) fails Blocked { .. }

  order = s.shop.insert(Order { cents: 1 })
  s.shop.set_link(s.bills, invoice, order)
  expect message_of(() => { _ = s.shop.plan_delete(order) })
    == "can't delete orders #2: it's blocked by invoices #1 (bills: orders #2)"
}

test "a forced plan goes stale like any other" {
  var (s, invoice) = invoiced()
  plan = s.shop.plan_forced_delete(s.ann)
  s.shop.update(s.bob, (edit customer) => customer.name = "Robert")
  expect s.shop.apply(plan) fails Stale {}
  expect_untouched(s, invoice)
}

test "a forced plan is stale in a copy that drew the same stamp, if other links block it there" {
  var (s, invoice) = invoiced()
  var fork = copy s.shop
  Random.below.answer_next(7)
  s.shop.update(s.bob, (edit customer) => customer.name = "Robert")
  Random.below.answer_next(7)
  if each(false, true) {
    _ = fork.insert(Invoice { cents: 1 }, [s.bills.to(s.order)])
  } else {
    fork.clear_link(s.bills, invoice)
  }

  expect fork.apply(s.shop.plan_forced_delete(s.ann)) fails Stale {}
  expect fork.has(s.ann)
}

test "a rollback brings back the links that were forced, and the plan is good again" {
  var (s, invoice) = invoiced()
  plan = s.shop.plan_forced_delete(s.ann)
  roll_back(edit s.shop, (edit tx) => tx.apply(plan))
  expect_untouched(s, invoice)
  s.shop.apply(plan)
  expect_erased(s, invoice)
}

test "outside a transaction, a required link can't be forced, wherever the plan was made" {
  var (s, invoice) = invoiced()
  s.shop.require_link(s.bills)
  plan = if each(false, true) {
    s.shop.transaction((edit tx) => tx.plan_forced_delete(s.ann))
  } else {
    s.shop.plan_forced_delete(s.ann)
  }

  expect s.shop.apply(plan) fails Blocked {
    chain: [reference(s.order, s.placed_by, s.ann), reference(invoice, s.bills, s.order)],
    is_forced: true,
    ..,
  }

  expect_untouched(s, invoice)

  s.shop.require_link(s.sent_to)
  expect s.shop.apply(plan) fails Stale {}
  expect s.shop.apply(s.shop.plan_forced_delete(s.ann)) fails Blocked {
    chain: [reference(invoice, s.sent_to, s.ann)],
    ..,
  }
}

test "a required link doesn't stop a forced plan that leaves it alone, or deletes its record" {
  var (s, invoice) = invoiced()
  s.shop.set_link(s.sent_to, invoice, s.bob)
  doomed = s.shop.insert(Invoice { cents: 1 }, [s.sent_to.to(s.ann)])
  s.shop.require_link(s.sent_to)
  s.shop.require_link(s.placed_by)
  s.shop.apply(s.shop.plan_forced_delete_all([s.ann.record, doomed.record]))
  expect s.shop.ids<Invoice>() == [invoice] and s.shop.target(s.sent_to, invoice) == s.bob
}

test "a transaction can force a required link, and commits only if it's set again" {
  var (s, invoice) = invoiced()
  s.shop.require_link(s.sent_to)
  plan = s.shop.plan_forced_delete(s.ann)
  var survivor: RecordId? = none
  s.shop.apply(plan) catch Blocked(refusal) { survivor = refusal.blocker() }
  expect survivor == invoice.record
  expect s.shop.transaction((edit tx) => tx.apply(plan)) fails Incomplete {
    gaps: [Gap { record: invoice.record, link: s.sent_to.id }],
    ..,
  }

  expect_untouched(s, invoice)

  s.shop.transaction((edit tx) => {
    tx.apply(plan)
    tx.set_link(s.sent_to, invoice, s.bob)
  })

  expect not s.shop.has(s.ann) and s.shop.target(s.sent_to, invoice) == s.bob
}

test "a forced plan that a required link stops is refused with the chain to the first such link" {
  var (s, invoice) = invoiced()
  s.shop.require_link(s.sent_to)
  if each(false, true) { s.shop.require_link(s.bills) }
  plan = s.shop.plan_forced_delete(s.ann)
  expect message_of(() => s.shop.apply(plan))
    == "can't delete customers #1: it's blocked by invoices #1 (sent to: customers #1), "
      + "and that link is required"

  expect_untouched(s, invoice)
}

test "that refusal passes over a nearer blocking link that isn't required" {
  var (s, invoice) = invoiced()
  s.shop.require_link(s.bills)
  plan = s.shop.plan_forced_delete(s.ann)
  expect message_of(() => s.shop.apply(plan))
    == "can't delete customers #1: it cascades to orders #1 (placed by: customers #1), "
      + "then it's blocked by invoices #1 (bills: orders #1), and that link is required"

  expect_untouched(s, invoice)

  s.shop.update(s.bob, (edit customer) => customer.name = "Robert")
  expect s.shop.apply(plan) fails Stale {}
}

test "a refusal starts at the named record that's blocked, even if that wasn't named first" {
  var (s, _) = invoiced()
  both = [s.bob.record, s.ann.record]
  refusal = "can't delete customers #1: it's blocked by invoices #1 (sent to: customers #1)"
  expect message_of(() => { _ = s.shop.plan_delete_all(both) }) == refusal

  s.shop.require_link(s.sent_to)
  plan = s.shop.plan_forced_delete_all(both)
  expect message_of(() => s.shop.apply(plan)) == "{refusal}, and that link is required"
}

test "the required links that an inner transaction forces are left to the outer commit" {
  var (s, invoice) = invoiced()
  s.shop.require_link(s.bills)
  s.shop.require_link(s.sent_to)
  plan = s.shop.plan_forced_delete(s.ann)
  message = message_of(() => s.shop.transaction((edit outer) => {
    outer.transaction((edit inner) => inner.apply(plan))
  }))

  expect message
    == "can't commit without the required links: "
      + `invoices #1 lacks "bills", invoices #1 lacks "sent to"`
  expect_untouched(s, invoice)

  s.shop.transaction((edit outer) => {
    outer.transaction((edit inner) => inner.apply(plan))
    outer.set_link(s.sent_to, invoice, s.bob)
    outer.set_link(s.bills, invoice, outer.insert(Order {}, [s.placed_by.to(s.bob)]))
  })

  expect s.shop.ids<Customer>() == [s.bob]
}
