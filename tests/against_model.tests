// Takes the same steps in a catalog and in the model, and compares all that a user can see.

import clock { FakeRandom }
import random { Rng }
import tables {
  Blocked, Catalog, Holds, Id, Incomplete, Link, LinkTo, Missing, OnDelete, Plan, RecordId,
  Reference, Stale,
}
import ./helpers { GaveUp, deleted_by, reference }
import ./model { Model, Row, Rule }
import ./shop { Invoice, Order, Shop, empty_shop }

// What the steps need of a record's type.
trait Priced: Owned {
  const table_name: Str
  costing(cents: Int) -> Self uses nothing
  price(self) -> Int uses nothing
}

Order is Priced {
  table_name = "orders"
  fn costing(cents: Int) -> Order { Order { cents } }
  fn price(self) -> Int { @cents }
}

Invoice is Priced {
  table_name = "invoices"
  fn costing(cents: Int) -> Invoice { Invoice { cents } }
  fn price(self) -> Int { @cents }
}

// Every id that one table has given out, even if it's now deleted or undone, and the links that
// start there.
type Side<T> {
  ids: List<Id<T>> = [],
  to_orders: List<Link<T, Order>> = [],
  to_invoices: List<Link<T, Invoice>> = [],
}

type Pending { plan: Plan, roots: List<RecordId>, is_forced: Bool, state: Int }

type Both<Tables: Owned> {
  shop: Catalog<Tables>,
  rng: Rng,
  model: Model = Model {},
  pending: Pending? = none,
  // Each accepted edit leads to a new state. Putting back a copy doesn't rewind the count.
  state: Int = 0,
  edit_count: Int = 0,
}

// The model's side of a moment. The catalog has to get back there by a copy or a rollback.
type Saved { model: Model, state: Int, orders: Side<Order>, invoices: Side<Invoice> }

fn Saved.put_back(
  self,
  edit both: Both<Shop>,
  edit orders: Side<Order>,
  edit invoices: Side<Invoice>,
) {
  both.model = @model
  both.state = @state
  orders.put_back(@orders)
  invoices.put_back(@invoices)
}

// Goes back to the saved links. The ids are kept, as a user's would be.
fn Side.put_back(edit self, saved: Side<T>) { self = Side { ..saved, ids: @ids } }

// The catalog has to accept an edit exactly if the model allows it.
fn Both.settle(edit self, is_accepted: Bool, is_allowed: Bool, take next: Model) {
  expect is_accepted == (is_allowed and next.is_valid())
  if not is_accepted { return }
  @model = next
  @edit_count += 1
  @state = @edit_count
}

fn is_accepted<E>(call: fn() fails E) -> Bool {
  call() catch _ { return false }
  true
}

// Usually picks a record that still exists.
fn Both.pick<Tables: Owned, T>(edit self, ids: [Id<T>]) -> Id<T>? {
  living = ids.filter(id => @model.rows.has(id.record))
  if @rng.chance(0.9) { @rng.choice(living) } else { @rng.choice(ids) }
}

fn Both.add_link<Tables: Holds<From> + Holds<To>, From: Priced, To: Owned>(
  edit self,
  edit links: List<Link<From, To>>,
) {
  on_delete = OnDelete.all[@rng.below(OnDelete.all.size)]
  link = @shop.add_link<From, To>("link", on_delete)
  links.push(link)
  var next = copy @model
  expect next.rules.put(link.id, Rule { from_table: From.table_name, on_delete }) is none
  @settle(true, true, next)
}

fn Both.edit_link<Tables: Owned, From, To>(
  edit self,
  links: [Link<From, To>],
  referrers: [Id<From>],
  targets: [Id<To>],
) {
  link = @rng.choice(links) else return
  referrer = @pick(referrers) else return
  target = @pick(targets) else return
  exists = @model.rows.has(referrer.record)
  var next = copy @model
  match @rng.below(10) {
    0 => {
      next.rules[link.id].is_required = true
      @settle(is_accepted(() => @shop.require_link(link)), true, next)
    }
    1 | 2 => {
      next.clear(link.id, referrer.record)
      @settle(is_accepted(() => @shop.clear_link(link, referrer)), exists, next)
    }
    else => {
      next.clear(link.id, referrer.record)
      next.references.push(reference(referrer, link, target))
      @settle(is_accepted(() => @shop.set_link(link, referrer, target)), exists, next)
    }
  }
}

// Chooses targets for a new record. Some links are left out, and a few are given twice.
fn Both.choose_targets<Tables: Owned, From, To>(
  edit self,
  links: [Link<From, To>],
  targets: [Id<To>],
) -> List<(LinkTo<From>, tables.LinkId, RecordId)> {
  var chosen = List<(LinkTo<From>, tables.LinkId, RecordId)>()
  for link in links {
    for _ in 0..(@rng.weighted([30.0, 69.0, 1.0]) else panic("the weights are positive")) {
      if @pick(targets) is some(target) { chosen.push((link.to(target), link.id, target.record)) }
    }
  }

  chosen
}

fn Both.insert<Tables: Holds<T>, T: Priced>(
  edit self,
  edit side: Side<T>,
  orders: [Id<Order>],
  invoices: [Id<Invoice>],
) {
  chosen = @choose_targets(side.to_orders, orders) + @choose_targets(side.to_invoices, invoices)
  links = chosen.map(it => it.1)
  is_allowed = chosen.all(it => @model.rows.has(it.2))
    and Set.of(links).size == links.size
    and (@model.is_in_transaction
      or @model.rules.all(
        (link, rule) => links.has(link)
          or not (rule.is_required and rule.from_table == T.table_name)
      ))

  cents = @rng.below(1000)
  id = @shop.insert(T.costing(cents), chosen.map(it => it.0)) catch _ {
    expect not is_allowed
    return
  }

  expect not side.ids.has(id)
  side.ids.push(id)
  var next = copy @model
  next.rows[id.record] = Row { table: T.table_name, cents }
  for (_, link, target) in chosen {
    next.references.push(Reference { referrer: id.record, link, target })
  }

  @settle(true, is_allowed, next)
}

fn Both.update<Tables: Holds<T>, T: Priced>(edit self, ids: [Id<T>]) {
  id = @pick(ids) else return
  var next = copy @model
  if edit next.rows.get(id.record) is some(row) { row.cents += 1 }
  accepted =
    is_accepted(() => @shop.update(id, (edit value) => value = T.costing(value.price() + 1)))
  @settle(accepted, @model.rows.has(id.record), next)
}

fn Both.edit_table<Tables: Holds<T> + Holds<Order> + Holds<Invoice>, T: Priced>(
  edit self,
  edit side: Side<T>,
  orders: [Id<Order>],
  invoices: [Id<Invoice>],
) {
  match @rng.below(20) {
    0 => @add_link(edit side.to_orders)
    1 => @add_link(edit side.to_invoices)
    2 => @update(side.ids)
    3..=6 => @edit_link(side.to_orders, side.ids, orders)
    7..=10 => @edit_link(side.to_invoices, side.ids, invoices)
    else => @insert(edit side, orders, invoices)
  }
}

fn Both.plan(edit self, roots: [RecordId]) {
  is_missing = not roots.all(root => @model.rows.has(root))
  doomed = @model.doomed(roots)
  blocking = @model.broken(doomed, :block)
  is_forced = @rng.chance(0.3)
  plan = {
    if is_forced { @shop.plan_forced_delete_all(roots) } else { @shop.plan_delete_all(roots) }
  } catch e {
    match e {
      Missing(missing) => expect roots.has(missing.record) and not @model.rows.has(missing.record)
      Blocked(refusal) => {
        expect not is_missing and not is_forced and not refusal.is_forced
        check_chain(@model, roots, refusal.chain)
        expect refusal.chain.last() is some(last) and blocking.has(last)
        expect blocking.map(it => doomed[it.target] + 1).min() == refusal.chain.size
      }
    }

    return
  }

  expect not is_missing and (is_forced or blocking.is_empty())
  expect is_same_set(plan.blocking, blocking)
  expect plan.blocking.map(it => doomed[it.target]).is_sorted()
  if blocking.is_empty() {
    forced = @shop.plan_forced_delete_all(roots)
    ordinary = @shop.plan_delete_all(roots)
    expect forced.deleted == ordinary.deleted and forced.cleared == ordinary.cleared
    expect forced.blocking.is_empty()
  }

  expect is_same_set(deleted_by(plan), doomed.keys())
  expect is_same_set(plan.cleared, @model.broken(doomed, :clear))
  expect deleted_by(plan).map(record => doomed[record]).is_sorted()
  for deletion in plan.deleted {
    expect (deletion.cause is none) == roots.has(deletion.record)
    cause = deletion.cause else continue
    expect @model.references.has(cause) and @model.rules[cause.link].on_delete == :cascade
    expect cause.referrer == deletion.record and doomed[cause.target] + 1 == doomed[cause.referrer]
  }

  @pending = Pending { plan, roots, is_forced, state: @state }
}

fn check_chain(model: Model, roots: [RecordId], chain: [Reference]) {
  expect roots.has(chain[0].target)
  for index in 1..chain.size {
    cascade = chain[index - 1]
    expect model.references.has(cascade) and model.rules[cascade.link].on_delete == :cascade
    expect chain[index].target == cascade.referrer
  }
}

// The second list has no item twice.
fn is_same_set<T: Equal>(actual: [T], expected: [T]) -> Bool {
  actual.size == expected.size and expected.all(item => actual.has(item))
}

fn Both.apply(edit self) {
  pending = copy @pending else return
  var next = copy @model
  next.delete(pending.roots, pending.is_forced)
  is_fresh = pending.state == @state
  @shop.apply(pending.plan) catch e {
    expect (e is Stale(_)) == not is_fresh
    expect (e is Blocked(_)) == is_fresh
    if e is Blocked(refusal) { @check_forced_refusal(pending, refusal) }
    return @settle(false, is_fresh, next)
  }

  @settle(true, is_fresh, next)
}

// It has to show the first required link in the plan's list, by a shortest chain.
fn Both.check_forced_refusal<Tables: Owned>(self, pending: Pending, refusal: Blocked) {
  last = refusal.chain.last() else panic("a chain is never empty")
  expect pending.plan.blocking.first_where(it => @model.rules[it.link].is_required) == last
  expect refusal.is_forced and refusal.blocker() == last.referrer
  check_chain(@model, pending.roots, refusal.chain)
  expect refusal.chain.size == @model.doomed(pending.roots)[last.target] + 1
}

fn Both.compare<Tables: Holds<T>, T: Priced>(
  self,
  side: Side<T>,
  orders: [Id<Order>],
  invoices: [Id<Invoice>],
) {
  living = side.ids.filter(id => @model.rows.has(id.record))
  expect @shop.ids<T>() == living and @shop.count<T>() == living.size
  for id in side.ids {
    expect @shop.get(id)?.price() == @model.rows.get(id.record)?.cents
  }

  for link in side.to_orders { @compare_link(link, side.ids, orders) }
  for link in side.to_invoices { @compare_link(link, side.ids, invoices) }
}

fn Both.compare_link<Tables: Owned, From, To>(
  self,
  link: Link<From, To>,
  referrers: [Id<From>],
  targets: [Id<To>],
) {
  expected = @model.references.filter(it => it.link == link.id)
  forward = referrers.filter_map(id => reference(id, link, try @shop.target(link, id)))
  backward = targets.flat_map(id => @shop.referrers(link, id).map(it => reference(it, link, id)))
  expect is_same_set(forward, expected) and is_same_set(backward, expected)
}

fn take_step(edit both: Both<Shop>, edit orders: Side<Order>, edit invoices: Side<Invoice>) {
  order_ids = copy orders.ids
  invoice_ids = copy invoices.ids
  match both.rng.below(10) {
    0..=3 => both.edit_table(edit orders, order_ids, invoice_ids)
    4..=7 => both.edit_table(edit invoices, order_ids, invoice_ids)
    8 => both.apply()
    else => {
      roots = [both.pick(order_ids)?.record, both.pick(invoice_ids)?.record]
      both.plan(roots.filter_map(root => if both.rng.chance(0.7) { root } else { none }))
      if both.rng.chance(0.7) { both.apply() }
    }
  }

  both.compare(orders, orders.ids, invoices.ids)
  both.compare(invoices, orders.ids, invoices.ids)
}

test "a catalog agrees with the model over a long run of edits and deletions" (seed: u64) {
  var both = Both { shop: empty_shop(), rng: random.new(seed) }
  var orders = Side<Order> {}, invoices = Side<Invoice> {}
  for _ in 0..120 { take_step(edit both, edit orders, edit invoices) }
}

// Generated answers from Random are mostly 0, and no catalog can tell two copies apart by those.
test "a catalog agrees with the model when its edits keep being undone" (seed: u64)
    with Random = FakeRandom.new() {
  var both = Both { shop: empty_shop(), rng: random.new(seed) }
  var orders = Side<Order> {}, invoices = Side<Invoice> {}
  for _ in 0..20 {
    saved = Saved { model: both.model, state: both.state, orders, invoices }
    saved_shop = copy both.shop

    // As many steps on each side of the undo often make as many edits.
    step_count = both.rng.below(4)
    for _ in 0..step_count { take_step(edit both, edit orders, edit invoices) }
    if both.pick(orders.ids) is some(order) { both.plan([order.record]) }

    both.shop = saved_shop
    saved.put_back(edit both, edit orders, edit invoices)
    for _ in 0..step_count { take_step(edit both, edit orders, edit invoices) }
    both.apply()
  }
}

test "a catalog agrees with the model when it's also given what other catalogs returned" (seed: u64)
    with Random = FakeRandom.new() {
  var both = Both { shop: empty_shop(), rng: random.new(seed) }
  var orders = Side<Order> {}, invoices = Side<Invoice> {}
  for _ in 0..3 {
    for _ in 0..40 { take_step(edit both, edit orders, edit invoices) }

    both = Both { shop: empty_shop(), rng: both.rng }
    orders.put_back(Side {})
    invoices.put_back(Side {})
  }
}

// The preview or the refusal for deleting each record, and its forced preview, which show the order
// of every inner list.
fn previews(shop: Catalog<Shop>) -> List<Text> {
  records = shop.ids<Order>().map(id => id.record) + shop.ids<Invoice>().map(id => id.record)
  records.map(record => ("{shop.plan_delete_all([record])}") catch e { "{e}" })
    + records.map(record => "{shop.plan_forced_delete_all([record])}")
}

// Otherwise few runs would have a required link, or a commit that passes with one.
fn Both.require_and_fill<Tables: Owned, From, To>(
  edit self,
  links: [Link<From, To>],
  referrers: [Id<From>],
  targets: [Id<To>],
) {
  for link in links {
    if @rng.chance(0.2) {
      var next = copy @model
      next.rules[link.id].is_required = true
      @settle(is_accepted(() => @shop.require_link(link)), true, next)
    }

    for gap in @model.gaps() {
      if gap.link != link.id or @rng.chance(0.1) { continue }
      referrer = copy referrers.first_where(id => id.record == gap.record) else continue
      target = @pick(targets) else continue
      var next = copy @model
      next.references.push(reference(referrer, link, target))
      @settle(is_accepted(() => @shop.set_link(link, referrer, target)), true, next)
    }
  }
}

// Takes some steps in a transaction, and some of those are transactions too. The model rolls back
// by putting back a whole copy.
fn transact(
  edit both: Both<Shop>,
  edit orders: Side<Order>,
  edit invoices: Side<Invoice>,
  depth: Int,
) {
  max_depth 4

  saved = Saved { model: both.model, state: both.state, orders, invoices }
  saved_shop = copy both.shop
  is_failing = both.rng.chance(0.4)
  var shop = replace(edit both.shop, empty_shop()), gaps = List<tables.Gap>(), is_undone = false
  shop.transaction((edit tx) => {
    swap(edit tx, edit both.shop)
    both.model.is_in_transaction = true
    for _ in 0..both.rng.below(8) {
      if depth < 2 and both.rng.chance(0.15) {
        transact(edit both, edit orders, edit invoices, depth + 1)
      } else {
        take_step(edit both, edit orders, edit invoices)
      }
    }

    if both.rng.chance(0.6) {
      both.require_and_fill(orders.to_orders, orders.ids, orders.ids)
      both.require_and_fill(orders.to_invoices, orders.ids, invoices.ids)
      both.require_and_fill(invoices.to_orders, invoices.ids, orders.ids)
      both.require_and_fill(invoices.to_invoices, invoices.ids, invoices.ids)
    }

    swap(edit tx, edit both.shop)
    if is_failing { fail GaveUp {} }
  }) catch e {
    is_undone = true
    if e is Incomplete(refusal) { gaps = refusal.gaps }
  }

  expect gaps == if depth == 0 and not is_failing { both.model.gaps() } else { [] }
  expect is_undone == (is_failing or not gaps.is_empty())
  expect shop.is_in_transaction() == (depth > 0)
  both.shop = shop
  both.model.is_in_transaction = depth > 0
  if is_undone {
    saved.put_back(edit both, edit orders, edit invoices)
    expect previews(both.shop) == previews(saved_shop)
  }

  both.compare(orders, orders.ids, invoices.ids)
  both.compare(invoices, orders.ids, invoices.ids)
}

// Random's answers are generated here, and often repeat, since a rollback mustn't rely on them.
test "a catalog agrees with the model through nested transactions" (seed: u64) {
  var both = Both { shop: empty_shop(), rng: random.new(seed) }
  var orders = Side<Order> {}, invoices = Side<Invoice> {}
  both.add_link(edit orders.to_invoices)
  both.add_link(edit invoices.to_orders)
  for _ in 0..20 {
    take_step(edit both, edit orders, edit invoices)
    if both.rng.chance(0.3) and both.pick(orders.ids) is some(order) { both.plan([order.record]) }
    transact(edit both, edit orders, edit invoices, 0)
    if both.rng.chance(0.3) { both.apply() }
  }

  // No number was given twice, though many inserts were undone.
  expect orders.ids.map(id => id.record.number) == List.filled_by(orders.ids.size, at => at + 1)
}
