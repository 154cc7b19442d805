// Required links are checked when the outermost transaction commits.

import tables { Blocked, Catalog, Gap, Id, Incomplete, LinkError }
import ./firm { Department, Employee, FirmLinks, Staff, open_firm }
import ./helpers { roll_back }
import ./shop { Customer, Order, Shop, open_shop }

fn hire_leader(edit firm: Catalog<Staff>, links: FirmLinks, sales: Id<Department>) {
  ann = firm.insert(Employee { name: "Ann" }, [links.works_in.to(sales)])
  firm.set_link(links.led_by, sales, ann)
}

fn found_sales(edit firm: Catalog<Staff>, links: FirmLinks) -> Id<Department> {
  firm.transaction((edit tx) => {
    sales = tx.insert(Department { name: "Sales" })
    hire_leader(edit tx, links, sales)
    sales
  })
}

fn refusal_of<Tables: Owned, E>(
  edit catalog: Catalog<Tables>,
  block: fn(edit Catalog<Tables>) fails E,
) -> Incomplete {
  catalog.transaction(block) catch Incomplete(refusal) { return refusal }
  panic("the transaction committed")
}

test "a transaction gives a circle of required links its first records" {
  var (firm, links) = open_firm()
  expect firm.insert(Department { name: "Sales" }) fails LinkError.required("led by")
  sales = found_sales(edit firm, links)
  expect firm.target(links.led_by, sales) == firm.ids<Employee>()[0]
  expect firm.clear_link(links.led_by, sales) fails LinkError.required("led by")
}

test "a commit lists the records that lack a link, but not those that were deleted" {
  var (firm, links) = open_firm()
  var expected = List<Gap>()
  refusal = refusal_of(edit firm, (edit tx) => {
    sales = tx.insert(Department { name: "Sales" })
    legal = tx.insert(Department { name: "Legal" })
    ann = tx.insert(Employee { name: "Ann" })
    bob = tx.insert(Employee { name: "Bob" })
    tx.set_link(links.works_in, ann, sales)
    tx.apply(tx.plan_delete(legal))
    expected.push(Gap { record: bob.record, link: links.works_in.id })
    expected.push(Gap { record: sales.record, link: links.led_by.id })
  })

  expect refusal.gaps == expected
  expect "{refusal}"
    == "can't commit without the required links: "
      + `employees #2 lacks "works in", departments #1 lacks "led by"`
  expect firm.count<Department>() == 0 and firm.count<Employee>() == 0
}

test "a commit lists each gap once, and the oldest record first" {
  var (firm, links) = open_firm()
  older = found_sales(edit firm, links)
  leader = firm.ids<Employee>()[0]
  refusal = refusal_of(edit firm, (edit tx) => {
    newer = tx.insert(Department { name: "Legal" })
    for sales in [newer, older, older] { tx.clear_link(links.led_by, sales) }
    tx.require_link(links.led_by)
  })

  expect refusal.gaps.map(gap => gap.record.number) == [1, 2]
  expect firm.target(links.led_by, older) == leader
}

test "only the outermost commit checks required links" {
  var (firm, links) = open_firm()
  is_finished = each(false, true)
  var is_inner_committed = false
  firm.transaction((edit outer) => {
    sales = outer.transaction((edit inner) => inner.insert(Department { name: "Sales" }))
    is_inner_committed = true
    if is_finished { hire_leader(edit outer, links, sales) }
  }) catch Incomplete(refusal) {
    expect not is_finished and refusal.gaps.size == 1
  }

  expect is_inner_committed and firm.count<Department>() == Int(is_finished)
}

test "an inner rollback can close a gap, or open one again" {
  var (firm, links) = open_firm()
  refusal = refusal_of(edit firm, (edit outer) => {
    sales = outer.insert(Department { name: "Sales" })
    roll_back(edit outer, (edit inner) => {
      hire_leader(edit inner, links, sales)
      _ = inner.insert(Employee { name: "Bob" })
      inner.require_link(inner.add_link<Department, Department>("part of", :block))
    })
  })

  expect refusal.gaps.map(gap => gap.link) == [links.led_by.id]
}

// Has the first customer approve every order, except one that has that number.
fn approve_orders(edit shop: Catalog<Shop>, edit skipped: List<Gap>, skipped_number: Int?) {
  approved_by = shop.add_link<Order, Customer>("approved by", :block)
  shop.require_link(approved_by)
  for order in shop.ids<Order>() {
    if order.record.number == skipped_number {
      skipped.push(Gap { record: order.record, link: approved_by.id })
    } else {
      shop.set_link(approved_by, order, shop.ids<Customer>()[0])
    }
  }
}

test "a transaction can require a new link, and then give it to every record" {
  var (shop, _) = open_shop()
  ann = shop.insert(Customer { name: "Ann" })
  for _ in 0..3 { _ = shop.insert(Order {}) }
  var skipped = List<Gap>()
  shop.transaction((edit tx) => approve_orders(edit tx, edit skipped, none))
  expect shop.insert(Order {}) fails LinkError.required("approved by")
  expect shop.plan_delete(ann) fails Blocked { .. }
}

test "if it skips a record, the link is undone, and the refusal still names it" {
  var (shop, _) = open_shop()
  ann = shop.insert(Customer { name: "Ann" })
  for _ in 0..3 { _ = shop.insert(Order {}) }
  var skipped = List<Gap>()
  refusal = refusal_of(edit shop, (edit tx) => approve_orders(edit tx, edit skipped, 2))
  expect refusal.gaps == skipped
  expect "{refusal}" == `can't commit without the required links: orders #2 lacks "approved by"`

  _ = shop.insert(Order {})
  shop.apply(shop.plan_delete(ann))
}

test "every other refusal is immediate" {
  var (firm, links) = open_firm()
  sales = found_sales(edit firm, links)
  firm.transaction((edit tx) => {
    mentor = tx.add_link<Employee, Employee>("mentor", :clear)
    expect tx.require_link(mentor) fails LinkError.cleared_on_delete("mentor")
    twice = [links.works_in.to(sales), links.works_in.to(sales)]
    expect tx.insert(Employee { name: "Bob" }, twice) fails LinkError.given_twice("works in")
    expect tx.plan_delete(tx.ids<Employee>()[0]) fails Blocked { .. }
  })
}
