import tables { Catalog, Holds, Table }
import ./firm { Employee }
import ./helpers { message_of }
import ./shop { Customer, Invoice, Order, empty_shop, sample }

test "a plan prints as its preview" {
  s = sample()
  expect "{s.shop.plan_delete(s.ann)}" == """
    delete customers #1
    delete orders #1 (placed by: customers #1)
    clear the link of customers #2 (referred by: customers #1)
    """

  expect "{s.shop.plan_delete_all([])}" == "delete nothing"
}

test "a refusal prints its whole chain" {
  var s = sample()
  _ = s.shop.insert(Invoice { cents: 500 }, [s.bills.to(s.order)])
  expect message_of(() => { _ = s.shop.plan_delete(s.order) })
    == "can't delete orders #1: it's blocked by invoices #1 (bills: orders #1)"

  expect message_of(() => { _ = s.shop.plan_delete(s.ann) })
    == "can't delete customers #1: it cascades to orders #1 (placed by: customers #1), "
      + "then it's blocked by invoices #1 (bills: orders #1)"
}

test "a failure names its record or link" {
  var s = sample()
  plan = s.shop.plan_delete(s.bob)
  s.shop.apply(plan)
  s.shop.require_link(s.placed_by)
  expect message_of(() => s.shop.apply(plan)) == "the plan is stale, since the catalog has changed"
  expect message_of(() => s.shop.set_link(s.placed_by, s.order, s.bob))
    == "customers #2 doesn't exist"

  expect message_of(() => s.shop.clear_link(s.placed_by, s.order))
    == `a record would lack the required link "placed by"`

  expect message_of(() => s.shop.require_link(s.referred_by))
    == `the link "referred by" can't be required, since a deletion clears it`

  twice = [s.placed_by.to(s.ann), s.placed_by.to(s.ann)]
  expect message_of(() => { _ = s.shop.insert(Order { cents: 1 }, twice) })
    == `the link "placed by" was given twice`

  expect message_of(() => { _ = empty_shop().plan_delete(s.ann) }) == "customers #1 doesn't exist"
  expect message_of(() => { _ = empty_shop().plan_delete_all([s.ann.record]) })
    == "#1 of an unknown table doesn't exist"
}

data Salon {
  customers: Table<Customer> = Table.new("people"),
  staff: Table<Employee> = Table.new("people"),
}

Salon is Holds<Customer> {
  fn table(self) -> read Table<Customer> { @customers }
  fn edit_table(edit self, change: fn(edit Table<Customer>)) { change(edit @customers) }
}

Salon is Holds<Employee> {
  fn table(self) -> read Table<Employee> { @staff }
  fn edit_table(edit self, change: fn(edit Table<Employee>)) { change(edit @staff) }
}

test "two tables that have one name read alike, and are still kept apart" {
  var salon = Catalog.new(Salon {})
  served_by = salon.add_link<Customer, Employee>("served by", :clear)
  di = salon.insert(Employee { name: "Di" })
  ann = salon.insert(Customer { name: "Ann" }, [served_by.to(di)])
  plan = salon.plan_delete(di)
  expect "{plan}" == """
    delete people #1
    clear the link of people #1 (served by: people #1)
    """

  salon.apply(plan)
  expect not salon.has(di) and salon.has(ann)
}
