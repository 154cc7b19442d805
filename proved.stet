// The laws that README.md cites about the methods that users call. Each is the claim of a function
// that makes those calls on a sample catalog. The terms that they use are at the end, and the
// sample and the scaffolding are in proofs/. The package's users can't import this file.

part proofs/sample, proofs/edits, proofs/applying, proofs/transactions

import ./failures { Incomplete }
import ./ids { Gap }
import ./originals { Step }
import ./register { Pointer, Register }
import ./tables {
  Blocked, Catalog, Deletion, EnrolledTable, Holds, Id, Link, LinkTo, OnDelete, Plan, RecordId,
  Reference, Table, enrolled_table,
}

// ---- Records and links

// A new catalog has a value for just the records in its register.
pub fn start(tasks_name: Str, people_name: Str) -> Catalog<Project> {
  claim is_in_step(result)

  Catalog.new(Project { tasks: Table.new(tasks_name), people: Table.new(people_name) })
}

// So it does after any edit, and a refused one changes no record or link. Returns false if the edit
// is refused, or is a transaction that leaves no edit behind.
fn attempt(edit catalog: Catalog<Project>, change: Edit) -> Bool {
  claim stays_in_step(catalog, old catalog)
  claim is_reported(result, catalog.register, old catalog.register)

  match change {
    :task_to_task(call) => make_call(edit catalog, call)
    :task_to_person(call) => make_call(edit catalog, call)
    :person_to_task(call) => make_call(edit catalog, call)
    :person_to_person(call) => make_call(edit catalog, call)
    :apply(plan) => apply_plan(edit catalog, plan)
    :transaction(changes, ending) => {
      var ended = copy catalog
      return transact(edit catalog, changes, ending, edit ended)
    }
  } catch _ {
    return false
  }

  true
}

// No link points at a missing record, as a user sees it. `add_link` claims that the catalog
// declares the link that it returns, and `attempt` that it goes on doing so.
pub proof fn links_find_values(catalog: Catalog<Project>) {
  require is_in_step(catalog)
  claim finds_values<Project, Task, Task>(catalog), finds_values<Project, Task, Person>(catalog)
  claim finds_values<Project, Person, Task>(catalog), finds_values<Project, Person, Person>(catalog)
}

// The same from start to finish, which shows that those laws fit together.
pub fn follow_after_any_edits(earlier: [Edit], later: [Edit], task: Id<Task>) -> Bool {
  claim result

  var catalog = start("tasks", "people")
  _ = attempt_all(edit catalog, earlier)
  done_by = catalog.add_link<Task, Person>("done by", :cascade)
  _ = attempt_all(edit catalog, later)
  person = catalog.target(done_by, task) else return true
  catalog.has(person) and catalog.get(person) is not none
}

// So the register's claims, which are about references, say what a user finds by `target`.
pub proof fn target_reads_register(
  catalog: Catalog<Project>,
  link: Link<Task, Person>,
  task: Id<Task>,
  person: Id<Person>,
) {
  require catalog.declares(link)
  claim (catalog.target(link, task) == person) == catalog.register.has_reference(Reference {
    referrer: task.record,
    link: link.id,
    target: person.record,
  })
}

// A valid insert is accepted, and stores its value with just the links that it was given.
pub fn insert_task(edit catalog: Catalog<Project>, task: Task, links: [LinkTo<Task>]) -> Id<Task> {
  spec pointers = links.map(link => link.pointer)

  claim catalog.tables.tasks.number is some(number)
    and succeeds == (old catalog.register).allows(number, pointers)
  claim if succeeds { catalog.get(result) == task }
  claim if succeeds {
    every it: Pointer {
      pointers.has(it) == catalog.register.has_reference(Reference {
        referrer: result.record,
        link: it.link,
        target: it.target,
      })
    }
  }

  catalog.insert(task, links)
}

// An insert or an update changes no value but its own, and other calls change none.
pub fn call_on_task(edit catalog: Catalog<Project>, call: Call<Task, Person>) {
  proved require is_in_step(catalog)
  claim every id: Id<Person> { identical(catalog.get(id), (old catalog).get(id)) }
  claim every id: Id<Task> {
    if succeeds and call is :update(updated, task) and id == updated {
      catalog.get(id) == task
    } else if succeeds and call is :insert(_, _) and not (old catalog).has(id) {
      true
    } else {
      identical(catalog.get(id), (old catalog).get(id))
    }
  }

  claim catalog.count<Task>()
    == (old catalog).count<Task>() + Int(succeeds and call is :insert(_, _))

  make_call(edit catalog, call)
}

// ---- Deletions

// Applying a plan removes the values that it lists, and leaves every other as it was.
pub fn apply_plan(edit catalog: Catalog<Project>, plan: Plan) {
  claim stays_in_step(catalog, old catalog)
  claim if is_in_step(old catalog) and succeeds {
    lost_just<Project, Task>(catalog, old catalog, plan)
      and lost_just<Project, Person>(catalog, old catalog, plan)
  }

  claim if fails { identical(catalog, old catalog) }

  catalog.apply(plan)

  // The loop in `apply` is generic, so no invariant there can name these tables.
  prove identical(
    catalog.tables,
    without_values(old catalog.tables, old catalog.enrolled, plan.deleted),
  )
}

// Makes a plan, attempts some edits, and then applies the plan. Returns whether any edit was
// accepted.
pub fn plan_then_edit(
  edit catalog: Catalog<Project>,
  id: Id<Task>,
  is_forced: Bool,
  changes: [Edit],
) -> Bool {
  // If the plan wasn't rejected, then nothing was edited in between.
  claim if succeeds { not result }

  plan = if is_forced { catalog.plan_forced_delete(id) } else { catalog.plan_delete(id) }
  is_edited = attempt_all(edit catalog, changes)
  catalog.apply(plan)
  is_edited
}

// An ordinary plan that's applied at once is never rejected.
pub fn plan_then_apply(edit catalog: Catalog<Project>, id: Id<Task>) {
  claim succeeds

  plan = catalog.plan_delete(id) catch _ { return }
  catalog.apply(plan)
}

// Nor is a forced one, unless it would clear a required link outside a transaction.
pub fn force_then_apply(edit catalog: Catalog<Project>, records: [RecordId]) {
  spec before = old catalog.register

  claim if (old catalog).plan_forced_delete_all(records) returns preview {
    if before.can_clear(preview.blocking) { succeeds } else { fails Blocked }
  }

  // No record is deleted for blocking. Each one that goes was named, or cascades from one that
  // goes.
  claim every record in before.records.members {
    catalog.register.records.has(record) or records.has(record) or any it: Reference {
      it.referrer == record
        and before.has_reference_as(it, :cascade)
        and not catalog.register.records.has(it.target)
    }
  }

  catalog.apply(catalog.plan_forced_delete_all(records))
}

// An ordinary plan never costs a survivor a blocking link, whatever catalog it's applied to.
pub fn apply_unforced(edit catalog: Catalog<Project>, source: Catalog<Project>, id: Id<Task>) {
  claim every it: Reference {
    if (old catalog.register).has_reference_as(it, :block)
        and catalog.register.records.has(it.referrer) {
      catalog.register.has_reference(it)
    }
  }

  catalog.apply(source.plan_delete(id))
}

// If nothing blocks a deletion, its forced plan is just like the ordinary one.
pub proof fn forcing_needlessly_changes_nothing(catalog: Catalog<Project>, records: [RecordId]) {
  claim if catalog.plan_delete_all(records) returns ordinary {
    identical(catalog.plan_forced_delete_all(records), ordinary)
  }
}

// ---- Transactions

// Attempts the edits in one transaction, and returns whether any of them was accepted. `ended` gets
// what the catalog was when the block ended.
pub fn transact(
  edit catalog: Catalog<Project>,
  changes: [Edit],
  ending: Ending,
  edit ended: Catalog<Project>,
) -> Bool {
  // A transaction that fails leaves every record, value, link and requirement as it was.
  claim if fails { is_restored(catalog.register, old catalog.register) }
  claim if fails and is_in_step(old catalog) { has_same_values(catalog, old catalog) }

  // One that commits keeps all that its block did.
  claim if succeeds { catalog.register.is_unedited(ended.register) }
  claim if succeeds and is_in_step(old catalog) { has_same_values(catalog, ended) }

  // It fails only if its block does, or if it's the outermost and a required link is lacking.
  claim (fails GaveUp) == (ending == :failure)
  claim (fails Incomplete)
    == (ending == :normal
      and not (old catalog).is_in_transaction()
      and any gap: Gap { ended.register.state().has_gap(gap) })
  claim if fails Incomplete(refusal) {
    every gap: Gap { refusal.gaps.has(gap) == ended.register.state().has_gap(gap) }
  }

  // The rest is what `attempt` claims of every edit.
  claim stays_in_step(catalog, old catalog)
  claim if succeeds { is_reported(result, catalog.register, old catalog.register) }

  spec start = catalog
  spec var began = catalog
  is_edited = catalog.transaction((edit tx) => {
    spec began = tx
    prove identical(tx.tables, after_step(start.tables, start.enrolled, :begin))
    proof beginning_stays_in_step(start, tx)
    is_any_accepted = attempt_all(edit tx, changes)
    ended = copy tx
    if ending == :failure { fail GaveUp {} }
    is_any_accepted
  }) catch problem {
    prove identical(catalog.tables, after_step(ended.tables, ended.enrolled, :roll_back))
    proof rollback_restores_values(start, began, ended, catalog)
    fail problem
  }

  prove identical(catalog.tables, after_step(ended.tables, ended.enrolled, :commit))
  proof commit_keeps_values(start, began, ended, catalog)
  is_edited
}

// ---- Other catalogs, and copies

// Inserts a record in each of any two catalogs, which may be copies of one, and returns whether
// they got the same id. That takes two draws from Random that are equal.
pub fn insert_in_both(edit one: Catalog<Project>, edit other: Catalog<Project>) -> Bool {
  claim if succeeds and result { one.register.revision.stamp == other.register.revision.stamp }

  one.insert(Task { hours: 1 }).record == other.insert(Person { name: "Eve" }).record
}

// The same for declaring a link.
pub fn add_link_in_both(edit one: Catalog<Project>, edit other: Catalog<Project>) -> Bool {
  claim if result { one.register.revision.stamp == other.register.revision.stamp }

  one.add_link<Task, Person>("done by", :block).id
    == other.add_link<Task, Task>("part of", :cascade).id
}

// ---- The terms that the laws use

// Whether the tables hold a value for just the records in the register. `start` shows that a new
// catalog does, and `attempt` that every edit keeps it so. The other laws can then assume it.
spec fn is_in_step(catalog: Catalog<Project>) -> Bool {
  matches_register(catalog.tables.tasks, catalog.register)
    and matches_register(catalog.tables.people, catalog.register)
    and catalog.enrolled.size == catalog.register.table_count()
    and is_enrolled(catalog.tables, catalog.enrolled)
}

spec fn matches_register<T: Owned>(table: Table<T>, register: Register) -> Bool {
  table.originals.levels.size
      == (if table.number is none { 0 } else { register.journal.savepoints.size })
    and every record: RecordId {
      table.values.has(record) == (table.number == record.table and register.records.has(record))
    }
}

// What every edit keeps, whether or not it's accepted. The law is that the tables stay in step, and
// the rest lets that be proved of a whole transaction.
spec fn stays_in_step(catalog: Catalog<Project>, before: Catalog<Project>) -> Bool {
  keeps_links(catalog.register, before.register)
    and if is_in_step(before) {
      is_in_step(catalog)
        and keeps_numbers(catalog.tables, before.tables)
        and keeps_originals(catalog, before)
    }
}

// Whether the register has a later revision if it's said to be edited, and is as it was if not.
spec fn is_reported(is_edited: Bool, register: Register, before: Register) -> Bool {
  if is_edited {
    register.revision.count > before.revision.count
  } else {
    is_restored(register, before)
  }
}

spec fn is_restored(register: Register, before: Register) -> Bool {
  register.revision == before.revision and register.state().is_same(before.state())
}

spec fn has_same_values(catalog: Catalog<Project>, before: Catalog<Project>) -> Bool {
  (every id: Id<Task> { identical(catalog.get(id), before.get(id)) })
    and every id: Id<Person> { identical(catalog.get(id), before.get(id)) }
}

spec fn finds_values<Tables: Holds<From> + Holds<To>, From: Owned, To: Owned>(
  catalog: Catalog<Tables>,
) -> Bool {
  every link: Link<From, To> {
    every referrer: Id<From> {
      if catalog.declares(link) and catalog.target(link, referrer) is some(target) {
        catalog.has(target)
          and catalog.get(target) is not none
          and catalog.has(referrer)
          and catalog.get(referrer) is not none
      }
    }
  }
}

spec fn lost_just<Tables: Holds<T>, T: Owned>(
  catalog: Catalog<Tables>,
  before: Catalog<Tables>,
  plan: Plan,
) -> Bool {
  every id: Id<T> {
    if (any it in plan.deleted { it.record == id.record }) {
      not catalog.has(id) and catalog.get(id) is none
    } else {
      identical(catalog.get(id), before.get(id))
    }
  }
}
