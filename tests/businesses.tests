// The shop and the firm that the tests of transactions share.

import tables { Catalog, Holds, Id, Link, Table }

pub data Customer { name: Text }
pub data Order {}
pub data Line {}
pub data Product {}

pub data Books {
  customers: Table<Customer> = Table.new("customers"),
  orders: Table<Order> = Table.new("orders"),
  lines: Table<Line> = Table.new("lines"),
  products: Table<Product> = Table.new("products"),
}

pub Books is Holds<Customer> {
  fn table(self) -> read Table<Customer> { @customers }
  fn edit_table(edit self, change: fn(edit Table<Customer>)) { change(edit @customers) }
}

pub Books is Holds<Order> {
  fn table(self) -> read Table<Order> { @orders }
  fn edit_table(edit self, change: fn(edit Table<Order>)) { change(edit @orders) }
}

pub Books is Holds<Line> {
  fn table(self) -> read Table<Line> { @lines }
  fn edit_table(edit self, change: fn(edit Table<Line>)) { change(edit @lines) }
}

pub Books is Holds<Product> {
  fn table(self) -> read Table<Product> { @products }
  fn edit_table(edit self, change: fn(edit Table<Product>)) { change(edit @products) }
}

pub data ShopLinks {
  placed_by: Link<Order, Customer>,
  part_of: Link<Line, Order>,
  of_product: Link<Line, Product>,
  referred_by: Link<Customer, Customer>,
}

pub fn open_shop() -> (Catalog<Books>, ShopLinks) {
  var shop = Catalog.new(Books {})
  links = ShopLinks {
    placed_by: shop.add_link<Order, Customer>("placed by", :cascade),
    part_of: shop.add_link<Line, Order>("part of", :cascade),
    of_product: shop.add_link<Line, Product>("of product", :block),
    referred_by: shop.add_link<Customer, Customer>("referred by", :clear),
  }

  shop.require_link(links.part_of)
  (shop, links)
}

// A helper that knows nothing of transactions. The order has a line for each product.
pub fn place_order(
  edit shop: Catalog<Books>,
  links: ShopLinks,
  customer: Id<Customer>,
  products: [Id<Product>],
) -> Id<Order> {
  order = shop.insert(Order {}, [links.placed_by.to(customer)])
  for product in products {
    _ = shop.insert(Line {}, [links.part_of.to(order), links.of_product.to(product)])
  }

  order
}

// Each customer's name and number, as in "Ann #1".
pub fn customers_of(shop: Catalog<Books>) -> List<Text> {
  shop.ids<Customer>().map(id => "{shop.get(id)?.name else "nobody"} #{id.record.number}")
}

pub fn numbers_of<T>(ids: [Id<T>]) -> List<Int> { ids.map(id => id.record.number) }

pub data Department { name: Text }
pub data Employee { name: Text }

pub data Staff {
  departments: Table<Department> = Table.new("departments"),
  employees: Table<Employee> = Table.new("employees"),
}

pub Staff is Holds<Department> {
  fn table(self) -> read Table<Department> { @departments }
  fn edit_table(edit self, change: fn(edit Table<Department>)) { change(edit @departments) }
}

pub Staff is Holds<Employee> {
  fn table(self) -> read Table<Employee> { @employees }
  fn edit_table(edit self, change: fn(edit Table<Employee>)) { change(edit @employees) }
}

pub data FirmLinks { works_in: Link<Employee, Department>, led_by: Link<Department, Employee> }

// Each table requires a link to the other.
pub fn open_firm() -> (Catalog<Staff>, FirmLinks) {
  var firm = Catalog.new(Staff {})
  works_in = firm.add_link<Employee, Department>("works in", :cascade)
  led_by = firm.add_link<Department, Employee>("led by", :block)
  firm.require_link(works_in)
  firm.require_link(led_by)
  (firm, FirmLinks { works_in, led_by })
}

// A failure of the user's own.
pub data GaveUp { reason: Text = "" }
