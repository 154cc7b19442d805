// Forcing a deletion past many blocking links has to cost about what clearing them by rule does.

import tables { Blocked, Incomplete, OnDelete }
import ./support/shop { Customer, Invoice, Order, Sample, sample }
import ./support/timing { timed }

const order_count = 100_000

// Each of Ann's orders is billed by an invoice that's sent to nobody.
fn billed_sample(bills_rule: OnDelete) -> Sample {
  var s = sample(bills_rule)
  for _ in 0..order_count {
    order = s.shop.insert(Order {}, [s.placed_by.to(s.ann)])
    _ = s.shop.insert(Invoice {}, [s.bills.to(order)])
  }

  s
}

fn check_sizes(title: Str, sizes: [Int], expected: [Int]) {
  if sizes != expected { panic("{title} has the sizes {sizes}, and not {expected}") }
}

fn check_erased(s: Sample) {
  if s.shop.ids<Customer>() != [s.bob] { panic("Bob isn't the only customer") }
  check_sizes("the shop", [s.shop.count<Order>(), s.shop.count<Invoice>()], [0, order_count])
  if s.shop.ids<Invoice>().any(invoice => s.shop.target(s.bills, invoice) is not none) {
    panic("an invoice still bills an order")
  }
}

fn compare_with_a_link_that_clears() {
  var lenient = billed_sample(:clear), strict = billed_sample(:block)
  cleared =
    timed("cleared by rule", () => lenient.shop.apply(lenient.shop.plan_delete(lenient.ann)))
  forced = timed("forced", () => {
    plan = strict.shop.plan_forced_delete(strict.ann)
    sizes: [Int; 3] = [plan.deleted.size, plan.cleared.size, plan.blocking.size]
    check_sizes("the plan", sizes, [order_count + 1, 1, order_count])
    strict.shop.apply(plan)
  })

  check_erased(lenient)
  check_erased(strict)

  // They take about as long, and the rest allows for a busy machine.
  if forced > cleared * 3 + 500ms { panic("the forced deletion was too slow") }
}

// Every invoice is also sent to Ann, and has to be sent to someone.
fn force_required_links() {
  var s = billed_sample(:block)
  invoices = s.shop.ids<Invoice>()
  for invoice in invoices { s.shop.set_link(s.sent_to, invoice, s.ann) }
  s.shop.require_link(s.sent_to)
  plan = s.shop.plan_forced_delete(s.ann)

  var chain_size = 0
  s.shop.apply(plan) catch Blocked(refusal) { chain_size = refusal.chain.size }
  check_sizes("the refused plan", [chain_size], [1])

  var gap_count = 0
  s.shop.transaction((edit tx) => tx.apply(plan)) catch Incomplete(refusal) {
    gap_count = refusal.gaps.size
  }

  check_sizes("the refused commit", [gap_count], [order_count])
  s.shop.transaction((edit tx) => {
    tx.apply(plan)
    for invoice in invoices { tx.set_link(s.sent_to, invoice, s.bob) }
  })

  check_erased(s)
}

fn main() {
  compare_with_a_link_that_clears()
  timed("required links: refused, rolled back and then set again", force_required_links)
}
