// A forced plan clears the links that would block it.

import tables { Id, Link }
import ./shop { Customer, Invoice, Order, Sample, deleted_by, message_of, reference, sample }

type Billing { sent_to: Link<Invoice, Customer>, invoice: Id<Invoice> }

// The sample, with an invoice that bills Ann's order and is sent to her.
fn invoiced() -> (Sample, Billing) {
  var s = sample()
  sent_to = s.shop.add_link<Invoice, Customer>("sent to", :block)
  invoice = s.shop.insert(Invoice { cents: 500 }, [s.bills.to(s.order), sent_to.to(s.ann)])
  (s, Billing { sent_to, invoice })
}

fn expect_untouched(s: Sample, b: Billing) {
  expect s.shop.ids<Customer>() == [s.ann, s.bob]
  expect s.shop.ids<Order>() == [s.order] and s.shop.ids<Invoice>() == [b.invoice]
  expect s.shop.target(s.placed_by, s.order) == s.ann
  expect s.shop.target(s.referred_by, s.bob) == s.ann
  expect s.shop.target(s.bills, b.invoice) == s.order
  expect s.shop.target(b.sent_to, b.invoice) == s.ann
  expect message_of(() => { _ = s.shop.plan_delete(s.ann) })
    == "can't delete customers #1: it's blocked by invoices #1 (sent to: customers #1)"
}

test "a forced plan lists the blocking links by themselves, and changes nothing" {
  (s, b) = invoiced()
  plan = s.shop.plan_forced_delete(s.ann)
  expect_untouched(s, b)
  expect plan.cleared == [reference(s.bob, s.referred_by, s.ann)]
  expect plan.blocking
    == [reference(b.invoice, b.sent_to, s.ann), reference(b.invoice, s.bills, s.order)]
  expect "{plan}" == """
    delete customers #1
    delete orders #1 (placed by: customers #1)
    clear the link of customers #2 (referred by: customers #1)
    clear the blocking link of invoices #1 (sent to: customers #1)
    clear the blocking link of invoices #1 (bills: orders #1)
    """
}

test "a forced plan that nothing blocks is just like the ordinary one" {
  (s, b) = invoiced()
  expect "{s.shop.plan_forced_delete(s.bob)}" == "delete customers #2"

  both = [s.ann.record, b.invoice.record]
  plan = s.shop.plan_forced_delete_all(both)
  expect deleted_by(plan) == [s.ann.record, b.invoice.record, s.order.record]
  expect plan.cleared == [reference(s.bob, s.referred_by, s.ann)] and plan.blocking.is_empty()
  expect "{plan}" == "{s.shop.plan_delete_all(both)}"
  expect "{s.shop.plan_forced_delete_all([])}" == "delete nothing"
}

test "the blocking links that point nearest to any named record come first" {
  var (s, b) = invoiced()
  other = s.shop.insert(Invoice { cents: 1 }, [b.sent_to.to(s.bob)])
  expect s.shop.plan_forced_delete_all([s.ann.record, s.bob.record, s.ann.record]).blocking == [
    reference(b.invoice, b.sent_to, s.ann),
    reference(other, b.sent_to, s.bob),
    reference(b.invoice, s.bills, s.order),
  ]
}

test "a forced plan can't name a record that's missing" {
  var (s, _) = invoiced()
  s.shop.apply(s.shop.plan_delete(s.bob))
  expect message_of(() => { _ = s.shop.plan_forced_delete(s.bob) }) == "customers #2 doesn't exist"
}
