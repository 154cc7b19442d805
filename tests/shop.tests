// The tables that the other tests share. Like them, it sees only what a user of the package would.

import tables { Catalog, Holds, Id, Link, Plan, RecordId, Reference, Table }

pub data Customer { name: Text }
pub data Order { cents: Int }
pub data Invoice { cents: Int }

pub data Shop {
  customers: Table<Customer> = Table.new("customers"),
  orders: Table<Order> = Table.new("orders"),
  invoices: Table<Invoice> = Table.new("invoices"),
}

pub Shop is Holds<Customer> {
  fn table(self) -> read Table<Customer> { @customers }
  fn edit_table(edit self, change: fn(edit Table<Customer>)) { change(edit @customers) }
}

pub Shop is Holds<Order> {
  fn table(self) -> read Table<Order> { @orders }
  fn edit_table(edit self, change: fn(edit Table<Order>)) { change(edit @orders) }
}

pub Shop is Holds<Invoice> {
  fn table(self) -> read Table<Invoice> { @invoices }
  fn edit_table(edit self, change: fn(edit Table<Invoice>)) { change(edit @invoices) }
}

pub fn empty_shop() -> Catalog<Shop> { Catalog.new(Shop {}) }

// Ann has an order, and referred Bob. Nothing has been invoiced yet.
pub data Sample {
  shop: Catalog<Shop>,
  placed_by: Link<Order, Customer>,
  referred_by: Link<Customer, Customer>,
  bills: Link<Invoice, Order>,
  ann: Id<Customer>,
  bob: Id<Customer>,
  order: Id<Order>,
}

pub fn sample() -> Sample {
  var shop = empty_shop()
  placed_by = shop.add_link<Order, Customer>("placed by", :cascade)
  referred_by = shop.add_link<Customer, Customer>("referred by", :clear)
  bills = shop.add_link<Invoice, Order>("bills", :block)
  ann = shop.insert(Customer { name: "Ann" })
  bob = shop.insert(Customer { name: "Bob" }, [referred_by.to(ann)])
  order = shop.insert(Order { cents: 500 }, [placed_by.to(ann)])
  Sample { shop, placed_by, referred_by, bills, ann, bob, order }
}

pub fn reference<From, To>(referrer: Id<From>, link: Link<From, To>, target: Id<To>) -> Reference {
  Reference { referrer: referrer.record, link: link.id, target: target.record }
}

pub fn deleted_by(plan: Plan) -> List<RecordId> { plan.deleted.map(deletion => deletion.record) }

pub fn message_of<E: Shown>(call: fn() fails E) -> Text {
  call() catch e { return "{e}" }
  panic("the call didn't fail")
}
