// The shop that the scripts share. Its records hold next to nothing, so that what they measure is
// the package's own cost.

import tables { Catalog, Holds, Id, Link, OnDelete, Table }

pub data Customer { visits: List<Int> = [] }
pub data Order { cents: Int = 0 }
pub data Invoice {}
pub data Line {}
pub data Product {}

pub data Shop {
  customers: Table<Customer> = Table.new("customers"),
  orders: Table<Order> = Table.new("orders"),
  invoices: Table<Invoice> = Table.new("invoices"),
  lines: Table<Line> = Table.new("lines"),
  products: Table<Product> = Table.new("products"),
}

pub Shop is Holds<Customer> {
  fn table(self) -> read Table<Customer> { @customers }
  fn edit_table(edit self, change: fn(edit Table<Customer>)) { change(edit @customers) }
}

pub Shop is Holds<Order> {
  fn table(self) -> read Table<Order> { @orders }
  fn edit_table(edit self, change: fn(edit Table<Order>)) { change(edit @orders) }
}

pub Shop is Holds<Invoice> {
  fn table(self) -> read Table<Invoice> { @invoices }
  fn edit_table(edit self, change: fn(edit Table<Invoice>)) { change(edit @invoices) }
}

pub Shop is Holds<Line> {
  fn table(self) -> read Table<Line> { @lines }
  fn edit_table(edit self, change: fn(edit Table<Line>)) { change(edit @lines) }
}

pub Shop is Holds<Product> {
  fn table(self) -> read Table<Product> { @products }
  fn edit_table(edit self, change: fn(edit Table<Product>)) { change(edit @products) }
}

// A failure that rolls a transaction back.
pub data GaveUp {}

pub data Sample {
  shop: Catalog<Shop>,
  placed_by: Link<Order, Customer>,
  bills: Link<Invoice, Order>,
  sent_to: Link<Invoice, Customer>,
  ann: Id<Customer>,
  bob: Id<Customer>,
}

// Ann referred Bob, and neither has an order yet.
pub fn sample(bills_rule: OnDelete) -> Sample {
  var shop = Catalog.new(Shop {})
  placed_by = shop.add_link<Order, Customer>("placed by", :cascade)
  referred_by = shop.add_link<Customer, Customer>("referred by", :clear)
  bills = shop.add_link<Invoice, Order>("bills", bills_rule)
  sent_to = shop.add_link<Invoice, Customer>("sent to", :block)
  ann = shop.insert(Customer {})
  bob = shop.insert(Customer {}, [referred_by.to(ann)])
  Sample { shop, placed_by, bills, sent_to, ann, bob }
}
