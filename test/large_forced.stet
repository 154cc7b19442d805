// Forcing a deletion past many blocking links has to cost about what clearing them by rule does.

import tables { Blocked, Catalog, Holds, Id, Incomplete, Link, OnDelete, Table }

const order_count = 100_000

data Customer {}
data Order {}
data Invoice {}

data Shop {
  customers: Table<Customer> = Table.new("customers"),
  orders: Table<Order> = Table.new("orders"),
  invoices: Table<Invoice> = Table.new("invoices"),
}

Shop is Holds<Customer> {
  fn table(self) -> read Table<Customer> { @customers }
  fn edit_table(edit self, change: fn(edit Table<Customer>)) { change(edit @customers) }
}

Shop is Holds<Order> {
  fn table(self) -> read Table<Order> { @orders }
  fn edit_table(edit self, change: fn(edit Table<Order>)) { change(edit @orders) }
}

Shop is Holds<Invoice> {
  fn table(self) -> read Table<Invoice> { @invoices }
  fn edit_table(edit self, change: fn(edit Table<Invoice>)) { change(edit @invoices) }
}

type Sample {
  shop: Catalog<Shop>,
  bills: Link<Invoice, Order>,
  sent_to: Link<Invoice, Customer>,
  ann: Id<Customer>,
  bob: Id<Customer>,
}

// Ann referred Bob, and each of her orders is billed by an invoice that's sent to nobody.
fn sample(bills_rule: OnDelete) -> Sample {
  var shop = Catalog.new(Shop {})
  placed_by = shop.add_link<Order, Customer>("placed by", :cascade)
  referred_by = shop.add_link<Customer, Customer>("referred by", :clear)
  bills = shop.add_link<Invoice, Order>("bills", bills_rule)
  sent_to = shop.add_link<Invoice, Customer>("sent to", :block)
  ann = shop.insert(Customer {})
  bob = shop.insert(Customer {}, [referred_by.to(ann)])
  for _ in 0..order_count {
    order = shop.insert(Order {}, [placed_by.to(ann)])
    _ = shop.insert(Invoice {}, [bills.to(order)])
  }

  Sample { shop, bills, sent_to, ann, bob }
}

fn check_sizes(title: Str, sizes: [Int], expected: [Int]) {
  if sizes != expected { panic("{title} has the sizes {sizes}, and not {expected}") }
}

fn Sample.check_erased(self) {
  if @shop.ids<Customer>() != [@bob] { panic("Bob isn't the only customer") }
  check_sizes("the shop", [@shop.count<Order>(), @shop.count<Invoice>()], [0, order_count])
  if @shop.ids<Invoice>().any(invoice => @shop.target(@bills, invoice) is not none) {
    panic("an invoice still bills an order")
  }
}

fn timed<E>(title: Str, work: fn() fails E) -> Duration fails E {
  start = Clock.monotonic()
  work()
  elapsed = Clock.monotonic() - start
  Console.print("{title}: {elapsed.ms()} ms")
  elapsed
}

fn compare_with_a_link_that_clears() {
  var lenient = sample(:clear), strict = sample(:block)
  cleared =
    timed("cleared by rule", () => lenient.shop.apply(lenient.shop.plan_delete(lenient.ann)))
  forced = timed("forced", () => {
    plan = strict.shop.plan_forced_delete(strict.ann)
    sizes: [Int; 3] = [plan.deleted.size, plan.cleared.size, plan.blocking.size]
    check_sizes("the plan", sizes, [order_count + 1, 1, order_count])
    strict.shop.apply(plan)
  })

  lenient.check_erased()
  strict.check_erased()

  // They take about as long, and the rest allows for a busy machine.
  if forced > cleared * 3 + 500ms { panic("the forced deletion was too slow") }
}

// Every invoice is also sent to Ann, and has to be sent to someone.
fn force_required_links() {
  var s = sample(:block)
  invoices = s.shop.ids<Invoice>()
  for invoice in invoices { s.shop.set_link(s.sent_to, invoice, s.ann) }
  s.shop.require_link(s.sent_to)
  plan = s.shop.plan_forced_delete(s.ann)

  var chain_size = 0
  s.shop.apply(plan) catch Blocked(refusal) { chain_size = refusal.chain.size }
  check_sizes("the refused plan", [chain_size], [1])

  var gap_count = 0
  s.shop.transaction((edit tx) => tx.apply(plan)) catch Incomplete(refusal) {
    gap_count = refusal.gaps.size
  }

  check_sizes("the refused commit", [gap_count], [order_count])
  s.shop.transaction((edit tx) => {
    tx.apply(plan)
    for invoice in invoices { tx.set_link(s.sent_to, invoice, s.bob) }
  })

  s.check_erased()
}

fn main() {
  compare_with_a_link_that_clears()
  _ = timed("required links: refused, rolled back and then set again", force_required_links)
}
