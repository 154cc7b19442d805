// A copy has to cost what the catalog holds now, even if it once held a million records.

import runtime
import tables { Catalog, Id, Link }
import tasks
import ./support/shop { Customer, GaveUp, Invoice, Order, Sample, Shop, sample }

const order_count = 1_000_000

type Past = rolled_back | cascaded | deleted_one_by_one

fn import_orders(
  edit shop: Catalog<Shop>,
  placed_by: Link<Order, Customer>,
  customer: Id<Customer>,
) {
  for _ in 0..order_count { _ = shop.insert(Order {}, [placed_by.to(customer)]) }
}

fn memory_in_use() -> Int {
  _ = tasks.sleep(50ms)  // The runtime's sample can be 10 ms old.
  runtime.read(:memory) else panic("a native build knows its memory")
}

fn edit_with_copies(past: Past) {
  var Sample { shop, placed_by, bills, sent_to, ann, bob } = sample(:block)
  order = shop.insert(Order {}, [placed_by.to(ann)])
  _ = shop.insert(Invoice {}, [bills.to(order), sent_to.to(ann)])

  match past {
    :rolled_back => shop.transaction((edit tx) => {
      import_orders(edit tx, placed_by, ann)
      fail GaveUp {}
    }) catch GaveUp(_) {}
    :cascaded => {
      import_orders(edit shop, placed_by, bob)
      shop.apply(shop.plan_delete(bob))
    }
    :deleted_one_by_one => {
      import_orders(edit shop, placed_by, bob)
      for id in shop.referrers(placed_by, bob) { shop.apply(shop.plan_delete(id)) }
    }
  }

  before = memory_in_use()
  kept = List.filled_by(100, _ => copy shop)
  added = memory_in_use() - before
  Console.print("{past.name}: {kept.size} copies add {added / 1000} KB")
  if added >= 10_000_000 { panic("the copies were too large") }

  start = Clock.monotonic()
  for cents in 0..10_000 {
    saved = copy shop
    shop.update(order, (edit it) => it.cents += 1)
    if saved.get(order)?.cents != cents { panic("the copy was edited too") }

    // They take a few milliseconds.
    if Clock.monotonic() - start > 1s { panic("the copies were too slow") }
  }

  Console.print("{past.name}: the edits take {(Clock.monotonic() - start).ms()} ms")
}

fn main() {
  for past in Past.all { edit_with_copies(past) }
}
