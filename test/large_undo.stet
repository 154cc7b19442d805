// Ids have to stay apart when a million of them are undone, or come from a million catalogs.

import tables { Catalog, Id, Missing }
import ./support/shop { Customer, Order, Shop }

const size = 1_000_000

fn keep_undone_ids() {
  var shop = Catalog.new(Shop {}), kept = Set<Id<Order>>()
  _ = shop.insert(Order { cents: 1 })
  saved = copy shop
  for round in 0..size {
    if not kept.add(shop.insert(Order { cents: 2 })) { panic("round {round} got a kept id") }
    shop = copy saved
  }

  _ = shop.insert(Order { cents: 3 })
  for id in kept {
    if shop.has(id) { panic("a kept id found the new order") }
    _ = shop.plan_delete(id) catch Missing(_) { continue }
    panic("a kept id wasn't refused")
  }
}

fn keep_ids_of_fresh_catalogs() {
  var kept = Set<Id<Customer>>()
  for round in 0..size {
    var shop = Catalog.new(Shop {})
    if not kept.add(shop.insert(Customer {})) { panic("catalog {round} gave a kept id") }
  }
}

fn main() {
  keep_undone_ids()
  keep_ids_of_fresh_catalogs()
}
