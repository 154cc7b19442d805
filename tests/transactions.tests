import tables { Catalog, Id, Missing, Plan, Stale }
import ./helpers { GaveUp, numbers_of, roll_back }
import ./shop { Customer, Line, Order, Product, Shop, ShopLinks, customers_of, open_shop }

// A helper that knows nothing of transactions. The order has a line for each product.
fn place_order(
  edit shop: Catalog<Shop>,
  links: ShopLinks,
  customer: Id<Customer>,
  products: [Id<Product>],
) -> Id<Order> {
  order = shop.insert(Order {}, [links.placed_by.to(customer)])
  for product in products {
    _ = shop.insert(Line {}, [links.part_of.to(order), links.of_product.to(product)])
  }

  order
}

test "a transaction commits, and returns its block's result" {
  var (shop, links) = open_shop()
  ann = shop.insert(Customer { name: "Ann" })
  tea = shop.insert(Product {})
  order = shop.transaction((edit tx) => place_order(edit tx, links, ann, [tea, tea]))
  expect shop.has(order) and order.record.number == 1
  expect numbers_of(shop.referrers(links.part_of, order)) == [1, 2]
}

test "a refused line takes its order with it, and their numbers aren't used again" {
  var (shop, links) = open_shop()
  ann = shop.insert(Customer { name: "Ann" })
  tea = shop.insert(Product {})
  jam = shop.insert(Product {})
  shop.apply(shop.plan_delete(jam))

  var message = ""
  shop.transaction((edit tx) => {
    _ = place_order(edit tx, links, ann, [tea, tea, jam])
  }) catch Missing(missing) {
    message = "{missing}"
  }

  expect message == "products #2 doesn't exist"
  expect shop.count<Order>() == 0 and shop.count<Line>() == 0

  order = place_order(edit shop, links, ann, [tea])
  expect order.record.number == 2 and numbers_of(shop.referrers(links.part_of, order)) == [3]
}

test "a transaction goes on after a refusal that its block catches" {
  var (shop, links) = open_shop()
  ann = shop.insert(Customer { name: "Ann" })
  tea = shop.insert(Product {})
  jam = shop.insert(Product {})
  shop.apply(shop.plan_delete(jam))
  shop.transaction((edit tx) => {
    expect place_order(edit tx, links, ann, [tea, tea, jam]) fails Missing { .. }
  })

  expect shop.count<Order>() == 1 and shop.count<Line>() == 2
}

test "a rollback brings back values, records and links, and the plan that was good for them" {
  var (shop, links) = open_shop()
  ann = shop.insert(Customer { name: "Ann" })
  tea = shop.insert(Product {})
  order = place_order(edit shop, links, ann, [tea, tea])
  bob = shop.insert(Customer { name: "Bob" }, [links.referred_by.to(ann)])
  lines = shop.ids<Line>()
  plan = shop.plan_delete(ann)

  var newcomers = List<Id<Customer>>(), inner_plans = List<Plan>()
  expect shop.transaction((edit tx) => {
    tx.update(bob, (edit customer) => customer.name = "Rob")
    newcomers.push(tx.insert(Customer { name: "Cy" }))
    expect tx.apply(plan) fails Stale {}
    tx.apply(tx.plan_delete(ann))
    expect customers_of(tx) == ["Rob #2", "Cy #3"] and tx.count<Line>() == 0
    inner_plans.push(tx.plan_delete(bob))
    fail GaveUp { reason: "mine" }
  }) fails GaveUp { reason: "mine" }

  expect shop.ids<Customer>() == [ann, bob] and customers_of(shop) == ["Ann #1", "Bob #2"]
  expect shop.target(links.referred_by, bob) == ann
  expect shop.referrers(links.placed_by, ann) == [order] and shop.has(order)
  expect shop.referrers(links.part_of, order) == lines and shop.ids<Line>() == lines
  expect not shop.has(newcomers[0]) and shop.plan_delete(newcomers[0]) fails Missing { .. }
  expect shop.apply(inner_plans[0]) fails Stale {}

  shop.apply(plan)
  expect plan.deleted.size == 4 and customers_of(shop) == ["Bob #2"] and shop.count<Line>() == 0
  expect shop.target(links.referred_by, bob) is none
}

test "an inner rollback undoes only the inner edits" {
  var (shop, _) = open_shop()
  shop.transaction((edit outer) => {
    _ = outer.insert(Customer { name: "Cy" })
    roll_back(edit outer, (edit inner) => { _ = inner.insert(Customer { name: "Di" }) })
    _ = outer.insert(Customer { name: "Ed" })
  })

  expect customers_of(shop) == ["Cy #1", "Ed #3"]
}

test "an outer rollback undoes an inner transaction that committed" {
  var (shop, _) = open_shop()
  roll_back(edit shop, (edit outer) => {
    _ = outer.insert(Customer { name: "Cy" })
    _ = outer.transaction((edit inner) => inner.insert(Customer { name: "Di" }))
    _ = outer.insert(Customer { name: "Ed" })
  })

  expect shop.count<Customer>() == 0
}
