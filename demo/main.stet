// A shop forgets one of its customers, which an invoice prevents at first.

import tables { Blocked, Catalog, Holds, Stale, Table }

data Customer { name: Text }
data Order { title: Text }
data Line { item: Text, quantity: Int }
data Invoice { cents: Int }

data Shop {
  customers: Table<Customer> = Table.new("customers"),
  orders: Table<Order> = Table.new("orders"),
  lines: Table<Line> = Table.new("lines"),
  invoices: Table<Invoice> = Table.new("invoices"),
}

Shop is Holds<Customer> {
  fn table(self) -> read Table<Customer> { @customers }
  fn edit_table(edit self, change: fn(edit Table<Customer>)) { change(edit @customers) }
}

Shop is Holds<Order> {
  fn table(self) -> read Table<Order> { @orders }
  fn edit_table(edit self, change: fn(edit Table<Order>)) { change(edit @orders) }
}

Shop is Holds<Line> {
  fn table(self) -> read Table<Line> { @lines }
  fn edit_table(edit self, change: fn(edit Table<Line>)) { change(edit @lines) }
}

Shop is Holds<Invoice> {
  fn table(self) -> read Table<Invoice> { @invoices }
  fn edit_table(edit self, change: fn(edit Table<Invoice>)) { change(edit @invoices) }
}

fn main() {
  var shop = Catalog.new(Shop {})
  placed_by = shop.add_link<Order, Customer>("placed by", :cascade)
  part_of = shop.add_link<Line, Order>("part of", :cascade)
  bills = shop.add_link<Invoice, Order>("bills", :block)
  referred_by = shop.add_link<Customer, Customer>("referred by", :clear)

  // This closes a circle, since the order points back at its customer.
  latest_order = shop.add_link<Customer, Order>("latest order", :block)
  shop.require_link(placed_by)
  shop.require_link(part_of)

  ann = shop.insert(Customer { name: "Ann" })
  bob = shop.insert(Customer { name: "Bob" }, [referred_by.to(ann)])
  order = shop.insert(Order { title: "Breakfast" }, [placed_by.to(ann)])
  shop.set_link(latest_order, ann, order)
  tea = shop.insert(Line { item: "tea", quantity: 2 }, [part_of.to(order)])
  _ = shop.insert(Line { item: "jam", quantity: 1 }, [part_of.to(order)])
  _ = shop.insert(Line { item: "toast", quantity: 4 }, [part_of.to(order)])
  invoice = shop.insert(Invoice { cents: 950 }, [bills.to(order)])

  // Ann's own link to the order doesn't block, since she wouldn't survive. The invoice would.
  _ = shop.plan_delete(ann) catch Blocked(refusal) { Console.print("Refused: {refusal}") }

  both = [ann.record, invoice.record]
  early_plan = shop.plan_delete_all(both)
  shop.update(tea, (edit line) => line.quantity += 1)
  shop.apply(early_plan) catch Stale(stale) { Console.print("Rejected: {stale}") }

  plan = shop.plan_delete_all(both)
  Console.print("\nThe new plan:\n{plan}\n")
  items = plan.deleted.filter_map(it => shop.get(try shop.id_of<Line>(it.record))?.item)
  Console.print("That cancels: {items.join(", ")}")

  shop.apply(plan)
  Console.print("Customers left: {shop.count<Customer>()}, orders left: {shop.count<Order>()}")
  Console.print("Bob has a referrer: {shop.target(referred_by, bob) is not none}")
}
