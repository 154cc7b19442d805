// A transaction's cost has to follow what it touches, and not the size of the tables.

import tables { Catalog, Id, Incomplete, Link, LinkTo }
import ./support/shop { Customer, GaveUp, Line, Order, Product, Shop }
import ./support/timing { timed }

const customer_count = 50_000
const transaction_count = 10_000

// Every line is of one product, so each rollback also mends a very long list of referrers.
data Links { placed_by: Link<Order, Customer>, part_of: Link<Line, Order>, of_tea: LinkTo<Line> }

fn place_order(edit shop: Catalog<Shop>, links: Links, customer: Id<Customer>) {
  order = shop.insert(Order {}, [links.placed_by.to(customer)])
  for _ in 0..4 {
    _ = shop.insert(Line {}, [links.part_of.to(order), links.of_tea])
  }
}

fn check_counts(shop: Catalog<Shop>, expected: (Int, Int, Int)) {
  counts = (Int(shop.count<Customer>()), Int(shop.count<Order>()), Int(shop.count<Line>()))
  if counts != expected { panic("the counts are {counts}, and not {expected}") }
}

// Deletes one customer, and places an order for the last.
fn churn(edit shop: Catalog<Shop>, links: Links, customers: [Id<Customer>], number: Int) {
  shop.apply(shop.plan_delete(customers[number]))
  place_order(edit shop, links, customers[customers.size - 1])
}

fn compare_with_plain_edits(edit shop: Catalog<Shop>, links: Links) {
  customers = shop.ids<Customer>()
  var plain = copy shop
  outside = timed("the edits outside transactions", () => {
    for number in 0..transaction_count { churn(edit plain, links, customers, number) }
  })

  inside = timed("each in a transaction, and half rolled back", () => {
    for number in 0..transaction_count {
      shop.transaction((edit tx) => {
        churn(edit tx, links, customers, number)
        if number % 2 == 1 { fail GaveUp {} }
      }) catch GaveUp(_) {}
    }
  })

  check_counts(shop, (45_000, 185_000, 740_000))

  // They take less than twice as long, and the rest allows for a busy machine.
  if inside > outside * 5 + 500ms { panic("the transactions were too slow") }
}

fn delete_everything_and_give_up(edit shop: Catalog<Shop>) {
  plan = shop.plan_delete_all(shop.ids<Customer>().map(id => id.record))
  shop.transaction((edit tx) => {
    tx.apply(plan)
    check_counts(tx, (0, 0, 0))
    fail GaveUp {}
  }) catch GaveUp(_) {}

  check_counts(shop, (45_000, 185_000, 740_000))
}

fn require_what_no_line_has(edit shop: Catalog<Shop>) {
  var gap_count = 0
  shop.transaction(
    (edit tx) => tx.require_link(tx.add_link<Line, Line>("follows", :block))
  ) catch Incomplete(refusal) {
    gap_count = refusal.gaps.size
  }

  if gap_count != 740_000 { panic("the commit found {gap_count} gaps") }
}

// Copying the value at each update would take quadratic time.
fn grow_one_value(edit shop: Catalog<Shop>) {
  customer = shop.insert(Customer {})
  shop.transaction((edit tx) => {
    for visit in 0..1_000_000 { tx.update(customer, (edit it) => it.visits.push(visit)) }
  })
}

fn main() {
  var shop = Catalog.new(Shop {})
  placed_by = shop.add_link<Order, Customer>("placed by", :cascade)
  part_of = shop.add_link<Line, Order>("part of", :cascade)
  of_product = shop.add_link<Line, Product>("of product", :block)
  _ = shop.add_link<Customer, Customer>("referred by", :clear)
  shop.require_link(part_of)
  links = Links { placed_by, part_of, of_tea: of_product.to(shop.insert(Product {})) }
  for _ in 0..customer_count {
    customer = shop.insert(Customer {})
    for _ in 0..4 { place_order(edit shop, links, customer) }
  }

  compare_with_plain_edits(edit shop, links)
  timed("deleting everything, rolled back", () => delete_everything_and_give_up(edit shop))
  timed("a requirement that every line lacks", () => require_what_no_line_has(edit shop))
  timed("a million updates of one growing value", () => grow_one_value(edit shop))
}
