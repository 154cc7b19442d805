// This file is only here for its proofs, which are about several calls of the public methods. The
// package's users can't import it.

import ./tables { Catalog, Holds, Id, Link, LinkTo, OnDelete, Plan, Table }

// With two tables, a link can stay in its table or leave it, and an edit could hit the wrong one.
pub data Task { hours: Int }
pub data Person { name: Text }
pub data Project { tasks: Table<Task>, people: Table<Person> }

Project is Holds<Task> {
  fn table(self) -> read Table<Task> { @tasks }
  fn edit_table(edit self, change: fn(edit Table<Task>)) { change(edit @tasks) }
}

Project is Holds<Person> {
  fn table(self) -> read Table<Person> { @people }
  fn edit_table(edit self, change: fn(edit Table<Person>)) { change(edit @people) }
}

// There's a case for each public method that edits a catalog.
pub type Call<From: Owned, To: Owned> =
  | add_link(Text, OnDelete)
  | require_link(Link<From, To>)
  | insert(From, List<LinkTo<From>>)
  | update(Id<From>, From)
  | set_link(Link<From, To>, Id<From>, Id<To>)
  | clear_link(Link<From, To>, Id<From>)
  | apply(Plan)

pub type Edit =
  | task_to_task(Call<Task, Task>)
  | task_to_person(Call<Task, Person>)
  | person_to_task(Call<Person, Task>)
  | person_to_person(Call<Person, Person>)

// Returns false if the edit is refused.
fn attempt(edit catalog: Catalog<Project>, change: Edit) -> Bool {
  match change {
    :task_to_task(call) => attempt_call(edit catalog, call)
    :task_to_person(call) => attempt_call(edit catalog, call)
    :person_to_task(call) => attempt_call(edit catalog, call)
    :person_to_person(call) => attempt_call(edit catalog, call)
  }
}

fn attempt_call<Tables: Holds<From> + Holds<To>, From: Owned + Copy, To: Owned>(
  edit catalog: Catalog<Tables>,
  call: Call<From, To>,
) -> Bool {
  claim if result {
    catalog.graph.revision.count > old catalog.graph.revision.count
  } else {
    catalog.graph.revision == old catalog.graph.revision
      and identical(catalog.graph.records, old catalog.graph.records)
      and identical(catalog.graph.links, old catalog.graph.links)
  }

  // An accepted edit keeps a stamp that it drew itself, so no other copy can have it but by chance.
  claim if result {
    any Random.below(limit) returned stamp {
      limit == (1 << 63) - 1 and catalog.graph.revision.stamp == stamp
    }
  }

  match call {
    :add_link(name, on_delete) => { _ = catalog.add_link<From, To>(name, on_delete) }
    :require_link(link) => catalog.require_link(link)
    :insert(value, links) => { _ = catalog.insert(value, links) }
    :update(id, value) => catalog.update(id, (edit it) => it = value)
    :set_link(link, referrer, target) => catalog.set_link(link, referrer, target)
    :clear_link(link, referrer) => catalog.clear_link(link, referrer)
    :apply(plan) => catalog.apply(plan)
  } catch _ {
    return false
  }

  true
}

// Makes a plan, attempts some edits, and then applies the plan. Returns whether any edit was
// accepted.
pub fn plan_then_edit(edit catalog: Catalog<Project>, id: Id<Task>, changes: [Edit]) -> Bool {
  // If the plan wasn't rejected, then nothing was edited in between.
  claim if succeeds { not result }

  plan = catalog.plan_delete(id)
  spec planned_at = catalog.graph.revision.count
  var is_edited = false
  for change in changes {
    invariant catalog.graph.revision.count >= planned_at + Int(is_edited)

    if attempt(edit catalog, change) { is_edited = true }
  }

  catalog.apply(plan)
  is_edited
}

// A plan that's applied at once is never rejected.
pub fn plan_then_apply(edit catalog: Catalog<Project>, id: Id<Task>) {
  claim succeeds

  plan = catalog.plan_delete(id) catch _ { return }
  catalog.apply(plan)
}
