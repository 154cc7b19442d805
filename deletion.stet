// Works out the whole effect of a deletion, and carries it out.
//
// Planning follows every cascade before it looks at any other link. Deciding on the way would let a
// record block a deletion that's about to reach it by a longer path.

import ./failures { Missing }
import ./register { Register }
import ./ids { Names, RecordId, Reference }
import ./relation { OnDelete }
import ./revision { Revision }

// A record that a plan deletes. The cause is its cascading link to a record that's earlier in the
// plan, or none if it was asked for by name.
pub data Deletion { record: RecordId, cause: Reference? }

// All that a deletion would do.
pub type Plan {
  // The records that were asked for, and then those that cascade from them, nearest first.
  pub readonly deleted: List<Deletion>,
  // The links that are cleared by their own rule, in records that survive.
  pub readonly cleared: List<Reference>,
  // The survivors' blocking links, which are cleared too. Only a forced plan has any. Those that
  // point nearest to a record that was asked for come first.
  pub readonly blocking: List<Reference>,
  roots: List<RecordId>,
  revision: Revision,
  names: Frozen<Names>,
}

// The preview has a line for each record that's deleted, and for each link that's cleared.
Plan is Shown {
  fn text(self) -> Text {
    deletions = @deleted.map(deletion => match deletion.cause {
      some(cause) => "delete {@names.reference(cause)}"
      none => "delete {@names.record(deletion.record)}"
    })

    clears = @cleared.map(reference => "clear the link of {@names.reference(reference)}")
    forced = @blocking.map(reference => "clear the blocking link of {@names.reference(reference)}")
    if deletions.is_empty() { "delete nothing" } else { (deletions + clears + forced).join("\n") }
  }
}

// The catalog has been edited since the plan was made.
pub data Stale {}

Stale is Shown {
  fn text(self) -> Text { "the plan is stale, since the catalog has changed" }
}

// A record that would survive the deletion has a blocking link to one that wouldn't.
pub type Blocked {
  // The first reference points at a record that was asked for, and each of the others points at the
  // referrer before it. The last one blocks, and the rest cascade. No chain to that last reference
  // is shorter.
  pub readonly chain: List<Reference>,
  // Whether the plan was forced. If so, the last link blocks it only because it's required.
  pub readonly is_forced: Bool,
  names: Frozen<Names>,
} where not chain.is_empty()

Blocked is Shown {
  fn text(self) -> Text {
    var message = "can't delete {@names.record(@chain[0].target)}: "
    for cascade in @chain[..@chain.size - 1] {
      message.add("it cascades to {@names.reference(cascade)}, then ")
    }

    message.add("it's blocked by {@names.reference(@blocking_reference())}")
    if @is_forced { message.add(", and that link is required") }
    message
  }
}

// The record that would survive.
pub fn Blocked.blocker(self) -> RecordId { @blocking_reference().referrer }

fn Blocked.blocking_reference(self) -> Reference { @chain[@chain.size - 1] }

// The records that a deletion reaches, and where each of them is in that list.
type Doomed { deletions: List<Deletion> = [], positions: Map<RecordId, Size> = Map() }
  claim every position, deletion in @deletions { @positions.get(deletion.record) == position }
  claim every record, position in @positions {
    position < @deletions.size and @deletions[position].record == record
  }
  // Causes lead back toward the start of the list, so no circle can justify itself.
  claim every position, deletion in @deletions {
    if deletion.cause is some(cause) {
      cause.referrer == deletion.record
        and @positions.has(cause.target)
        and @positions[cause.target] < position
    }
  }

// Refuses a deletion that a survivor blocks.
internal fn plan(register: Register, roots: [RecordId]) -> Plan fails Missing | Blocked {
  spec reached = follow_cascades(register, roots)

  claim terminates
  claim (fails Missing) == any root in roots { not register.records.has(root) }
  claim if succeeds { result.describes(reached, register, roots) }

  // It's accepted only if nothing blocks it, and refused with a chain to something that does.
  claim if succeeds {
    result.blocking.is_empty() and every it: Reference {
      not (register.has_reference_as(it, :block) and reached.breaks(it))
    }
  }

  claim if fails Blocked(refusal) {
    is_blocking_chain(refusal.chain, register, roots) and reached.breaks(last_of(refusal.chain))
  }

  for root in roots { register.check_in_table(root, root.table) }

  doomed = follow_cascades(register, roots)
  if doomed.broken_references(register, :block).first() is some(nearest) {
    fail Blocked { chain: doomed.chain_to(nearest), is_forced: false, names: register.names }
  }

  doomed.into_plan(register, roots, [])
}

// Lists the links that would block the deletion, where `plan` refuses it.
internal fn plan_forced(register: Register, roots: [RecordId]) -> Plan fails Missing {
  spec reached = follow_cascades(register, roots)

  claim terminates
  claim fails == any root in roots { not register.records.has(root) }
  claim if succeeds { result.describes(reached, register, roots) }

  // It lists just the links that block it, and so none if `plan` would accept it.
  claim if succeeds and plan(register, roots) returns _ { result.blocking.is_empty() }
  claim if succeeds {
    every it: Reference {
      result.blocking.has(it) == (register.has_reference_as(it, :block) and reached.breaks(it))
    }
  }

  // Between them, the two lists have every link that would be left pointing at nothing.
  claim if succeeds {
    every it: Reference {
      (result.cleared.has(it) or result.blocking.has(it))
        == (register.has_reference(it)
          and result.deletes(it.target)
          and not result.deletes(it.referrer))
    }
  }

  for root in roots { register.check_in_table(root, root.table) }

  doomed = follow_cascades(register, roots)
  blocking = doomed.broken_references(register, :block)
  doomed.into_plan(register, roots, blocking)
}

// Removes what the plan lists from the register.
internal fn apply(edit register: Register, previewed: Plan) fails Stale | Blocked {
  claim if previewed.revision != old register.revision { fails Stale }

  // The prover calls this empty, since the signature says as much today. It's here so that nobody
  // can add another refusal to the signature, and so stop a fresh plan without showing a chain.
  claim succeeds or (fails Stale) or (fails Blocked)

  // The chain is real, and leads from a record that was asked for to a survivor.
  claim if fails Blocked(refusal) {
    is_blocking_chain(refusal.chain, register, previewed.roots)
      and previewed.deletes(last_of(refusal.chain).target)
      and not previewed.deletes(refusal.blocker())
  }

  // It ends at the first required link in the plan's list.
  claim if fails Blocked(refusal) {
    refusal.is_forced
      and previewed.blocking.first_where(it => register.is_required(it.link))
        == last_of(refusal.chain)
  }

  // A fresh plan is accepted, unless it forces a required link outside a transaction.
  claim if plan(old register, previewed.roots) returns fresh and identical(fresh, previewed) {
    succeeds
  }

  claim if plan_forced(old register, previewed.roots) returns fresh
      and identical(fresh, previewed) {
    if (old register).can_clear(previewed.blocking) { succeeds } else { fails Blocked }
  }

  claim if fails {
    identical(register, old register)
  } else {
    register.revision.count > old register.revision.count
  }

  // The preview is the whole truth.
  claim if succeeds {
    every record: RecordId {
      register.records.has(record)
        == ((old register).records.has(record) and not previewed.deletes(record))
    }
  }

  claim if succeeds {
    every it: Reference {
      register.has_reference(it)
        == ((old register).has_reference(it)
          and not previewed.deletes(it.referrer)
          and not previewed.cleared.has(it)
          and not previewed.blocking.has(it))
    }
  }

  // A survivor never loses a link that wasn't declared to be cleared, unless it was forced.
  claim every it: Reference {
    if (old register).has_reference(it) and register.records.has(it.referrer) {
      register.has_reference(it)
        or (old register).has_reference_as(it, :clear)
        or ((old register).has_reference_as(it, :block) and previewed.blocking.has(it))
    }
  }

  previewed.check_fresh(register)
  previewed.check_required_links(register)
  register.remove(previewed.deleted.map(deletion => deletion.record), previewed.blocking)
}

// Fails unless the register is in the state that the plan was made in.
fn Plan.check_fresh(self, register: Register) fails Stale {
  if @revision != register.revision { fail Stale {} }

  // Two copies of a catalog could draw the same stamp, and sound links mustn't depend on luck. So
  // the plan is made again, and one whose effect would be different here is stale too. That
  // includes an ordinary plan that would be blocked here, since it lists no blocking links.
  current = plan_forced(register, @roots) catch _ { fail Stale {} }
  if current.deleted != @deleted or current.cleared != @cleared or current.blocking != @blocking {
    fail Stale {}
  }
}

// A required link wins over forcing. In a transaction, that's left to the commit. The plan has to
// be fresh.
fn Plan.check_required_links(self, register: Register) fails Blocked {
  if register.journal.is_open() { return }
  required = @blocking.first_where(it => register.is_required(it.link)) else return
  chain = follow_cascades(register, @roots).chain_to(required)
  fail Blocked { chain, is_forced: true, names: register.names }
}

// Searches breadth first, with the list of deletions as its queue.
fn follow_cascades(register: Register, roots: [RecordId]) -> Doomed {
  claim every root in roots { not result.spares(root) }
  claim every it: Reference {
    not (register.has_reference_as(it, :cascade) and result.breaks(it))
  }

  claim result.is_justified(register, roots)
  claim terminates

  var doomed = Doomed {}, next = 0
  for done, root in roots {
    invariant every earlier in roots[..done] { not doomed.spares(earlier) }
    invariant doomed.is_justified(register, roots)

    doomed.add(Deletion { record: root, cause: none })
  }

  while next < doomed.deletions.size {
    decreases register.records.members.size + roots.size - next
    invariant every root in roots { not doomed.spares(root) }
    invariant doomed.is_justified(register, roots)
    invariant every it: Reference {
      if register.has_reference_as(it, :cascade) and doomed.breaks(it) {
        doomed.positions[it.target] >= next
      }
    }

    // No record is listed twice, so the list can't outgrow the catalog, whatever circles it has.
    proof pigeonhole(doomed.deletions, it => it.record, register.records.members.keys() + roots)
    target = doomed.deletions[next].record
    references = register.references_to(target, :cascade)
    for done, reference in references {
      invariant doomed.positions.get(target) == next
      invariant every root in roots { not doomed.spares(root) }
      invariant doomed.is_justified(register, roots)
      invariant every it: Reference {
        if register.has_reference_as(it, :cascade) and doomed.breaks(it) {
          doomed.positions[it.target] >= next
        }
      }

      invariant every it in references[..done] { not doomed.spares(it.referrer) }

      doomed.add(Deletion { record: reference.referrer, cause: reference })
    }

    next += 1
  }

  doomed
}

fn Doomed.into_plan(
  take self,
  register: Register,
  roots: [RecordId],
  take blocking: List<Reference>,
) -> Plan {
  cleared = @broken_references(register, :clear)
  Plan {
    deleted: @deletions,
    cleared,
    blocking,
    roots,
    revision: register.revision,
    names: register.names,
  }
}

fn Doomed.spares(self, record: RecordId) -> Bool { not @positions.has(record) }

// A record that's reached again keeps its first cause, which is what ends a circle.
fn Doomed.add(edit self, deletion: Deletion) {
  proved require if deletion.cause is some(cause) {
    cause.referrer == deletion.record and not @spares(cause.target)
  }

  if not @spares(deletion.record) { return }
  @positions[deletion.record] = @deletions.size
  @deletions.push(deletion)
}

// Returns the references from survivors to doomed records, by the links that have that rule. Those
// nearest to a root come first.
fn Doomed.broken_references(self, register: Register, on_delete: OnDelete) -> List<Reference> {
  claim every it: Reference {
    result.has(it) == (register.has_reference_as(it, on_delete) and @breaks(it))
  }

  var broken = List<Reference>()
  for done, deletion in @deletions {
    invariant every it: Reference {
      broken.has(it)
        == (register.has_reference_as(it, on_delete)
          and @breaks(it)
          and @positions[it.target] < done)
    }

    references = register.references_to(deletion.record, on_delete)
    broken.append(references.filter(it => @spares(it.referrer)))
  }

  broken
}

// Returns the cascades that lead from a root to the reference's target, and then the reference.
fn Doomed.chain_to(self, last: Reference) -> List<Reference> {
  claim result.size > 0 and last_of(result) == last
  claim @positions.has(result[0].target) and @deletions[@positions[result[0].target]].cause is none
  claim every at in 1..result.size {
    result[at].target == result[at - 1].referrer and @is_cause(result[at - 1])
  }

  var chain: List<Reference> = [last], position = @positions[last.target]
  while @deletions[position].cause is some(cause) {
    decreases position
    invariant @positions.get(last_of(chain).target) == position
    invariant every at in 1..chain.size {
      chain[at - 1].target == chain[at].referrer and @is_cause(chain[at])
    }

    chain.push(cause)
    position = @positions[cause.target]
  }

  chain.reverse()
  chain
}

// What's true of every plan, forced or not. It deletes just the records that were reached, clears
// just the survivors' links to those that clear by their rule, and knows where it was made.
spec fn Plan.describes(self, reached: Doomed, register: Register, roots: [RecordId]) -> Bool {
  @deleted == reached.deletions
    and (every record: RecordId { @deletes(record) == reached.positions.has(record) })
    and (every it in @deleted { register.records.has(it.record) })
    and @cleared == reached.broken_references(register, :clear)
    and (every it: Reference {
      @cleared.has(it) == (register.has_reference_as(it, :clear) and reached.breaks(it))
    })
    and @roots == roots
    and @revision == register.revision
    and identical(@names, register.names)
}

spec fn Plan.deletes(self, record: RecordId) -> Bool {
  any deletion in @deleted { deletion.record == record }
}

// Whether the reference goes from a survivor to a doomed record.
spec fn Doomed.breaks(self, reference: Reference) -> Bool {
  @positions.has(reference.target) and not @positions.has(reference.referrer)
}

spec fn Doomed.is_cause(self, reference: Reference) -> Bool {
  @positions.get(reference.referrer) is some(position)
    and position < @deletions.size
    and @deletions[position].cause == reference
}

// Whether each doomed record is a root, or has a cascading link as its cause.
spec fn Doomed.is_justified(self, register: Register, roots: [RecordId]) -> Bool {
  every deletion in @deletions {
    match deletion.cause {
      some(cause) => register.has_reference_as(cause, :cascade)
      none => roots.has(deletion.record)
    }
  }
}

// Whether the chain starts at a root, cascades from there, and ends with a blocking link.
spec fn is_blocking_chain(chain: [Reference], register: Register, roots: [RecordId]) -> Bool {
  chain.size > 0
    and roots.has(chain[0].target)
    and register.has_reference_as(last_of(chain), :block)
    and every at in 1..chain.size {
      register.has_reference_as(chain[at - 1], :cascade)
        and chain[at].target == chain[at - 1].referrer
    }
}

spec fn last_of(chain: [Reference]) -> Reference {
  require chain.size > 0

  chain[chain.size - 1]
}
