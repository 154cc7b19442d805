// Deletes a million records in each of the shapes that could take quadratic time or a deep stack.

import tables { Blocked, Catalog, Holds, Id, Link, Table }
import ./support/timing { timed }

const size = 1_000_000

data Node { number: Int }
data Nodes { nodes: Table<Node> = Table.new("nodes") }

Nodes is Holds<Node> {
  fn table(self) -> read Table<Node> { @nodes }
  fn edit_table(edit self, change: fn(edit Table<Node>)) { change(edit @nodes) }
}

type Forest { catalog: Catalog<Nodes>, parent: Link<Node, Node>, ids: List<Id<Node>> }

// Node 0 is the root, and each of the others cascades from an earlier one.
fn grow(parent_of: fn(Int) -> Int) -> Forest {
  var catalog = Catalog.new(Nodes {})
  parent = catalog.add_link<Node, Node>("parent", :cascade)
  var ids: List<Id<Node>> = [catalog.insert(Node { number: 0 })]
  for number in 1..size {
    ids.push(catalog.insert(Node { number }, [parent.to(ids[parent_of(number)])]))
  }

  Forest { catalog, parent, ids }
}

fn Forest.delete(edit self, number: Int) { @catalog.apply(@catalog.plan_delete(@ids[number])) }

fn Forest.check_empty(self) {
  if @catalog.count<Node>() != 0 { panic("{@catalog.count<Node>()} nodes are left") }
}

fn delete_tree() {
  var forest = grow(number => number / 10)
  forest.delete(0)
  forest.check_empty()
}

fn delete_siblings_one_by_one() {
  var forest = grow(_ => 0)
  for number in 1..size { forest.delete(number) }
  forest.delete(0)
  forest.check_empty()
}

fn delete_blocked_circle() {
  var forest = grow(number => number - 1)
  last = forest.ids[size - 1]
  forest.catalog.set_link(forest.parent, forest.ids[0], last)
  needs = forest.catalog.add_link<Node, Node>("needs", :block)
  blocker = forest.catalog.insert(Node { number: size }, [needs.to(last)])

  var chain_size = 0
  forest.delete(0) catch Blocked(refusal) { chain_size = refusal.chain.size }
  if chain_size != size { panic("the chain has {chain_size} references") }

  forest.catalog.apply(forest.catalog.plan_delete_all([last.record, blocker.record]))
  forest.check_empty()
}

fn main() {
  timed("a tree", delete_tree)
  timed("siblings, one by one", delete_siblings_one_by_one)
  timed("a blocked circle", delete_blocked_circle)
}
