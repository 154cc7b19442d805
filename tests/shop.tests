// The tables that the other tests share. Like them, it sees only what a user of the package would.

import tables { Catalog, Holds, Table }

pub data Customer { name: Text }
pub data Order { cents: Int }
pub data Invoice { cents: Int }

pub data Shop {
  customers: Table<Customer> = Table.new("customers"),
  orders: Table<Order> = Table.new("orders"),
  invoices: Table<Invoice> = Table.new("invoices"),
}

pub Shop is Holds<Customer> {
  fn table(self) -> read Table<Customer> { @customers }
  fn edit_table(edit self, change: fn(edit Table<Customer>)) { change(edit @customers) }
}

pub Shop is Holds<Order> {
  fn table(self) -> read Table<Order> { @orders }
  fn edit_table(edit self, change: fn(edit Table<Order>)) { change(edit @orders) }
}

pub Shop is Holds<Invoice> {
  fn table(self) -> read Table<Invoice> { @invoices }
  fn edit_table(edit self, change: fn(edit Table<Invoice>)) { change(edit @invoices) }
}

pub fn empty_shop() -> Catalog<Shop> { Catalog.new(Shop {}) }
