import tables { Blocked, Deletion, Missing }
import ./helpers { deleted_by, reference }
import ./shop { Customer, Invoice, Order, Sample, empty_shop, sample }

test "a plan lists what cascades and what's cleared, and changes nothing" {
  Sample { shop, placed_by, referred_by, ann, bob, order, .. } = sample()
  plan = shop.plan_delete(ann)
  expect plan.deleted == [
    Deletion { record: ann.record, cause: none },
    Deletion { record: order.record, cause: reference(order, placed_by, ann) },
  ]

  expect plan.cleared == [reference(bob, referred_by, ann)]
  expect deleted_by(plan).filter_map(record => shop.id_of<Order>(record)) == [order]
  expect shop.has(ann) and shop.has(order) and shop.target(referred_by, bob) == ann
}

test "deleting a referrer leaves its target alone" {
  Sample { shop, order, .. } = sample()
  expect deleted_by(shop.plan_delete(order)) == [order.record]
}

test "a link isn't listed as cleared if its record is deleted too" {
  Sample { shop, ann, bob, .. } = sample()
  expect shop.plan_delete_all([ann.record, bob.record]).cleared.is_empty()
}

test "a survivor blocks the deletion, and the refusal has the chain that leads to it" {
  var s = sample()
  invoice = s.shop.insert(Invoice { cents: 500 }, [s.bills.to(s.order)])
  _ = s.shop.plan_delete(s.ann) catch Blocked(refusal) {
    expect refusal.blocker() == invoice.record
    expect refusal.chain
      == [reference(s.order, s.placed_by, s.ann), reference(invoice, s.bills, s.order)]
    return
  }

  panic("the deletion wasn't blocked")
}

test "a record doesn't block a deletion that reaches it, even by a longer path" {
  var s = sample()
  filed_with = s.shop.add_link<Invoice, Order>("filed with", :cascade)
  invoice = s.shop.insert(Invoice { cents: 500 }, [s.sent_to.to(s.ann)])
  expect s.shop.plan_delete(s.ann) fails Blocked { .. }

  s.shop.set_link(filed_with, invoice, s.order)
  expect deleted_by(s.shop.plan_delete(s.ann)) == [s.ann.record, s.order.record, invoice.record]
}

test "a circle of cascades deletes each of its records once" {
  var s = sample()
  lives_for = s.shop.add_link<Customer, Order>("lives for", :cascade)
  s.shop.set_link(lives_for, s.ann, s.order)
  expect deleted_by(s.shop.plan_delete(s.ann)) == [s.ann.record, s.order.record]
  expect deleted_by(s.shop.plan_delete(s.order)) == [s.order.record, s.ann.record]
}

test "records that block each other can be deleted together, and one can't block itself" {
  var shop = empty_shop()
  vouched_by = shop.add_link<Customer, Customer>("vouched by", :block)
  ann = shop.insert(Customer { name: "Ann" })
  shop.set_link(vouched_by, ann, ann)
  expect deleted_by(shop.plan_delete(ann)) == [ann.record]

  bob = shop.insert(Customer { name: "Bob" }, [vouched_by.to(ann)])
  shop.set_link(vouched_by, ann, bob)
  expect shop.plan_delete(ann) fails Blocked { .. }
  expect shop.plan_delete(bob) fails Blocked { .. }
  expect deleted_by(shop.plan_delete_all([ann.record, bob.record])) == [ann.record, bob.record]
}

test "a plan can name no records, or one twice, but not one that's missing" {
  Sample { shop, bob, .. } = sample()
  expect shop.plan_delete_all([]).deleted.is_empty()
  expect deleted_by(shop.plan_delete_all([bob.record, bob.record])) == [bob.record]
  expect empty_shop().plan_delete(bob) fails Missing { record: bob.record, .. }
}
