// Works out the whole effect of a deletion, and carries it out.
//
// Planning follows every cascade before it looks at any other link. Deciding on the way would let a
// record block a deletion that's about to reach it by a longer path.

import ./graph { Graph, Missing }
import ./ids { Names, RecordId, Reference }

// A record that a plan deletes. The cause is its cascading link to a record that's earlier in the
// plan, or none if it was asked for by name.
pub data Deletion { record: RecordId, cause: Reference? }

// All that a deletion would do.
pub type Plan {
  // The records that were asked for, and then those that cascade from them, nearest first.
  pub readonly deleted: List<Deletion>,
  // The links that are cleared, in records that survive.
  pub readonly cleared: List<Reference>,
  roots: List<RecordId>,
  revision: Int,
  names: Frozen<Names>,
}

// The preview has a line for each record that's deleted, and for each link that's cleared.
Plan is Shown {
  fn text(self) -> Text {
    deletions = @deleted.map(deletion => match deletion.cause {
      some(cause) => "delete {@names.reference(cause)}"
      none => "delete {@names.record(deletion.record)}"
    })

    clears = @cleared.map(reference => "clear the link of {@names.reference(reference)}")
    if deletions.is_empty() { "delete nothing" } else { (deletions + clears).join("\n") }
  }
}

// The catalog has been edited since the plan was made.
pub data Stale {}

Stale is Shown {
  fn text(self) -> Text { "the plan is stale, since the catalog has changed" }
}

// A record that would survive the deletion has a blocking link to one that wouldn't.
pub type Blocked {
  // The first reference points at a record that was asked for, and each of the others points at the
  // referrer before it. The last one blocks, and the rest cascade. No such chain is shorter.
  pub readonly chain: List<Reference>,
  names: Frozen<Names>,
} where not chain.is_empty()

Blocked is Shown {
  fn text(self) -> Text {
    var message = "can't delete {@names.record(@chain[0].target)}: "
    for cascade in @chain[..@chain.size - 1] {
      message.add("it cascades to {@names.reference(cascade)}, then ")
    }

    message + "it's blocked by {@names.reference(@chain[@chain.size - 1])}"
  }
}

// The record that would survive.
pub fn Blocked.blocker(self) -> RecordId { @chain[@chain.size - 1].referrer }

// The records that a deletion reaches, and where each of them is in that list.
type Doomed { deletions: List<Deletion> = [], positions: Map<RecordId, Size> = Map() }

internal fn plan(graph: Graph, roots: [RecordId]) -> Plan fails Missing | Blocked {
  for root in roots { graph.check_exists(root, root.table) }

  doomed = follow_cascades(graph, roots)
  var cleared = List<Reference>()
  for deletion in doomed.deletions {
    for reference in graph.references_to(deletion.record, :block) {
      if doomed.spares(reference.referrer) {
        fail Blocked { chain: doomed.chain_to(reference), names: graph.names }
      }
    }

    for reference in graph.references_to(deletion.record, :clear) {
      if doomed.spares(reference.referrer) { cleared.push(reference) }
    }
  }

  Plan { deleted: doomed.deletions, cleared, roots, revision: graph.revision, names: graph.names }
}

internal fn apply(edit graph: Graph, previewed: Plan) fails Stale {
  if previewed.revision != graph.revision { fail Stale {} }

  // Two copies of a catalog can reach the same revision by different edits. So the plan is made
  // again, and one whose effect would be different here is stale too.
  current = plan(graph, previewed.roots) catch _ { fail Stale {} }
  if current.deleted != previewed.deleted or current.cleared != previewed.cleared { fail Stale {} }

  graph.remove(current.deleted.map(deletion => deletion.record))
}

// Searches breadth first, with the list of deletions as its queue.
fn follow_cascades(graph: Graph, roots: [RecordId]) -> Doomed {
  var doomed = Doomed {}, next = 0
  for root in roots { doomed.add(Deletion { record: root, cause: none }) }
  while next < doomed.deletions.size {
    for reference in graph.references_to(doomed.deletions[next].record, :cascade) {
      doomed.add(Deletion { record: reference.referrer, cause: reference })
    }

    next += 1
  }

  doomed
}

fn Doomed.spares(self, record: RecordId) -> Bool { not @positions.has(record) }

// A record that's reached again keeps its first cause, which is what ends a circle.
fn Doomed.add(edit self, deletion: Deletion) {
  if not @spares(deletion.record) { return }
  @positions[deletion.record] = @deletions.size
  @deletions.push(deletion)
}

// Returns the cascades that lead from a root to the reference's target, and then the reference.
fn Doomed.chain_to(self, last: Reference) -> List<Reference> {
  var chain: List<Reference> = [last], position = @positions[last.target]
  while @deletions[position].cause is some(cause) {
    chain.push(cause)
    position = @positions[cause.target]
  }

  chain.reverse()
  chain
}
