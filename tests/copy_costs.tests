// A copy's cost has to follow what the catalog holds now, whatever it once held.

import clock { FakeRandom }
import sim
import tables { Catalog, Link }
import ./helpers { roll_back }
import ./shop { Customer, Order, Shop, empty_shop }

const batch_size = 500

// Each of these is done to a whole batch of records, and some spare the oldest one.
type Bulk =
  | add_orders
  | add_unplaced_orders
  | add_customers_with_orders
  | move_orders
  | clear_orders
  | delete_orders_one_by_one
  | delete_orders_at_once
  | delete_customers

type Step = bulk(Bulk) | commit(Steps) | roll_back(Steps)
type Steps = List<Step> where it.size <= 3

type PlacedBy = Link<Order, Customer>

// More links would make every copy dearer, and so loosen the comparisons below.
fn shop_with_one_link() -> (Catalog<Shop>, PlacedBy) {
  var shop = empty_shop()
  placed_by = shop.add_link<Order, Customer>("placed by", :cascade)
  (shop, placed_by)
}

fn edit_in_bulk(edit shop: Catalog<Shop>, placed_by: PlacedBy, bulk: Bulk) {
  orders = shop.ids<Order>()
  later_orders = orders.last_items(max(orders.size - 1, 0))
  customers = shop.ids<Customer>()
  newcomer = shop.insert(Customer { name: "" })
  match bulk {
    :add_orders => for cents in 0..batch_size {
      _ = shop.insert(Order { cents }, [placed_by.to(newcomer)])
    }
    :add_unplaced_orders => for cents in 0..batch_size { _ = shop.insert(Order { cents }) }
    :add_customers_with_orders => for cents in 0..batch_size {
      _ = shop.insert(Order { cents }, [placed_by.to(shop.insert(Customer { name: "" }))])
    }
    :move_orders => {
      // One stays with each customer, so that no list of referrers is dropped whole.
      for customer in customers {
        for at, order in shop.referrers(placed_by, customer) {
          if at > 0 { shop.set_link(placed_by, order, newcomer) }
        }
      }
    }
    :clear_orders => for order in later_orders { shop.clear_link(placed_by, order) }
    :delete_orders_one_by_one => for order in later_orders { shop.apply(shop.plan_delete(order)) }
    :delete_orders_at_once => shop.apply(shop.plan_delete_all(later_orders.map(id => id.record)))
    :delete_customers => shop.apply(shop.plan_delete_all(customers.map(id => id.record)))
  }
}

// Returns a catalog that holds the same, and has never held anything else.
fn rebuilt(shop: Catalog<Shop>, placed_by: PlacedBy) -> Catalog<Shop> {
  var (fresh, fresh_link) = shop_with_one_link()
  customers = Map.of(shop.ids<Customer>(), id => (id, fresh.insert(Customer { name: "" })))
  for id in shop.ids<Order>() {
    order = fresh.insert(Order { cents: 0 })
    if shop.target(placed_by, id) is some(it) { fresh.set_link(fresh_link, order, customers[it]) }
  }

  fresh
}

fn bytes_to_copy(shop: Catalog<Shop>) -> Int {
  var copies = List<Catalog<Shop>>()
  copies.reserve(1)
  sim.bytes_allocated(() => copies.push(copy shop))
}

// Some spare room is allowed, since freeing it at every removal would be slow.
fn expect_cost_near(shop: Catalog<Shop>, bytes: Int) {
  expect bytes_to_copy(shop) <= 3 * bytes + 1950
}

fn take_steps(edit shop: Catalog<Shop>, placed_by: PlacedBy, steps: [Step]) {
  for step in steps {
    match step {
      :bulk(bulk) => edit_in_bulk(edit shop, placed_by, bulk)
      :commit(inner) => shop.transaction((edit tx) => take_steps(edit tx, placed_by, inner))
      :roll_back(inner) => {
        before = bytes_to_copy(shop)
        roll_back(edit shop, (edit tx) => {
          tx.require_link(placed_by)
          take_steps(edit tx, placed_by, inner)
        })

        expect_cost_near(shop, before)
      }
    }

    // An open transaction also holds what it would need to roll back.
    if not shop.is_in_transaction() {
      expect_cost_near(shop, bytes_to_copy(rebuilt(shop, placed_by)))
    }
  }
}

test "a copy costs about what it would with no past" (steps: Steps) with Random = FakeRandom.new() {
  var (shop, placed_by) = shop_with_one_link()
  take_steps(edit shop, placed_by, steps)
}

test "that holds for each way to grow and then shrink, at each depth of transaction" {
  var (shop, placed_by) = shop_with_one_link()
  grow = each(Bulk.add_orders, :add_unplaced_orders, :add_customers_with_orders)
  shrink = each(Bulk.clear_orders, :delete_orders_one_by_one, :delete_customers)
  both: Steps = [:bulk(grow), :bulk(shrink)]
  take_steps(edit shop, placed_by, match each(0..4) {
    0 => both
    1 => [:commit(both)]
    2 => [:roll_back(both)]
    else => [:commit([:roll_back(both)])]
  })
}

test "records that keep moving leave no room behind at their old targets" {
  var (shop, placed_by) = shop_with_one_link()
  edit_in_bulk(edit shop, placed_by, :add_orders)
  for _ in 0..60 { edit_in_bulk(edit shop, placed_by, :move_orders) }
  expect_cost_near(shop, bytes_to_copy(rebuilt(shop, placed_by)))
}
