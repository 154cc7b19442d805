// The shop that the other tests share. Like them, it sees only what a user of the package would.

import tables { Catalog, Holds, Id, Link, Table }

pub data Customer { name: Text }
pub data Order { cents: Int = 0 }
pub data Invoice { cents: Int }
pub data Line {}
pub data Product {}
pub data Note { about: Id<Customer> }

pub data Shop {
  customers: Table<Customer> = Table.new("customers"),
  orders: Table<Order> = Table.new("orders"),
  invoices: Table<Invoice> = Table.new("invoices"),
  lines: Table<Line> = Table.new("lines"),
  products: Table<Product> = Table.new("products"),
  notes: Table<Note> = Table.new("notes"),
}

pub Shop is Holds<Customer> {
  fn table(self) -> read Table<Customer> { @customers }
  fn edit_table(edit self, change: fn(edit Table<Customer>)) { change(edit @customers) }
}

pub Shop is Holds<Order> {
  fn table(self) -> read Table<Order> { @orders }
  fn edit_table(edit self, change: fn(edit Table<Order>)) { change(edit @orders) }
}

pub Shop is Holds<Invoice> {
  fn table(self) -> read Table<Invoice> { @invoices }
  fn edit_table(edit self, change: fn(edit Table<Invoice>)) { change(edit @invoices) }
}

pub Shop is Holds<Line> {
  fn table(self) -> read Table<Line> { @lines }
  fn edit_table(edit self, change: fn(edit Table<Line>)) { change(edit @lines) }
}

pub Shop is Holds<Product> {
  fn table(self) -> read Table<Product> { @products }
  fn edit_table(edit self, change: fn(edit Table<Product>)) { change(edit @products) }
}

pub Shop is Holds<Note> {
  fn table(self) -> read Table<Note> { @notes }
  fn edit_table(edit self, change: fn(edit Table<Note>)) { change(edit @notes) }
}

// It has no records and no links.
pub fn empty_shop() -> Catalog<Shop> { Catalog.new(Shop {}) }

pub data ShopLinks {
  placed_by: Link<Order, Customer>,
  referred_by: Link<Customer, Customer>,
  bills: Link<Invoice, Order>,
  sent_to: Link<Invoice, Customer>,
  part_of: Link<Line, Order>,
  of_product: Link<Line, Product>,
}

// It has its links, and no records.
pub fn open_shop() -> (Catalog<Shop>, ShopLinks) {
  var shop = empty_shop()
  links = ShopLinks {
    placed_by: shop.add_link<Order, Customer>("placed by", :cascade),
    referred_by: shop.add_link<Customer, Customer>("referred by", :clear),
    bills: shop.add_link<Invoice, Order>("bills", :block),
    sent_to: shop.add_link<Invoice, Customer>("sent to", :block),
    part_of: shop.add_link<Line, Order>("part of", :cascade),
    of_product: shop.add_link<Line, Product>("of product", :block),
  }

  shop.require_link(links.part_of)
  (shop, links)
}

// Ann has an order, and referred Bob. Nothing has been invoiced yet.
pub data Sample {
  shop: Catalog<Shop>,
  placed_by: Link<Order, Customer>,
  referred_by: Link<Customer, Customer>,
  bills: Link<Invoice, Order>,
  sent_to: Link<Invoice, Customer>,
  ann: Id<Customer>,
  bob: Id<Customer>,
  order: Id<Order>,
}

pub fn sample() -> Sample {
  var (shop, links) = open_shop()
  ShopLinks { placed_by, referred_by, bills, sent_to, .. } = links
  ann = shop.insert(Customer { name: "Ann" })
  bob = shop.insert(Customer { name: "Bob" }, [referred_by.to(ann)])
  order = shop.insert(Order { cents: 500 }, [placed_by.to(ann)])
  Sample { shop, placed_by, referred_by, bills, sent_to, ann, bob, order }
}

// The sample, with an invoice that bills Ann's order and is sent to her.
pub fn invoiced() -> (Sample, Id<Invoice>) {
  var s = sample()
  invoice = s.shop.insert(Invoice { cents: 500 }, [s.bills.to(s.order), s.sent_to.to(s.ann)])
  (s, invoice)
}

// Each customer's name and number, as in "Ann #1".
pub fn customers_of(shop: Catalog<Shop>) -> List<Text> {
  shop.ids<Customer>().map(id => "{shop.get(id)?.name else "nobody"} #{id.record.number}")
}

// One of each kind of edit, which the sample accepts.
pub type Edit = insert | update | set_link | clear_link | add_link | require_link | apply

pub fn make_edit(edit s: Sample, change: Edit) {
  match change {
    :insert => _ = s.shop.insert(Customer { name: "Eve" })
    :update => s.shop.update(s.ann, (edit customer) => customer.name = "Anne")
    :set_link => s.shop.set_link(s.placed_by, s.order, s.bob)
    :clear_link => s.shop.clear_link(s.referred_by, s.bob)
    :add_link => _ = s.shop.add_link<Order, Order>("replaces", :clear)
    :require_link => s.shop.require_link(s.placed_by)
    :apply => s.shop.apply(s.shop.plan_delete(s.bob))
  }
}
