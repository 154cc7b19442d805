// What carries the laws from one edit to the next.

part of proved

// Attempts each edit in turn, and returns whether any of them was accepted.
fn attempt_all(edit catalog: Catalog<Project>, changes: [Edit]) -> Bool {
  claim stays_in_step(catalog, old catalog)
  claim is_reported(result, catalog.register, old catalog.register)

  var is_edited = false
  for change in changes {
    invariant stays_in_step(catalog, old catalog)
    invariant is_reported(is_edited, catalog.register, old catalog.register)

    if attempt(edit catalog, change) { is_edited = true }
  }

  is_edited
}

// Lets `make_call` claim these of a Project. Left to `attempt`, all the calls would be searched at
// once, which takes minutes.
trait Checked: Owned {
  spec in_step(catalog: Catalog<Self>) -> Bool
  spec can_undo(catalog: Catalog<Self>, before: Catalog<Self>) -> Bool
}

Project is Checked {
  spec fn in_step(catalog: Catalog<Project>) -> Bool { is_in_step(catalog) }

  spec fn can_undo(catalog: Catalog<Project>, before: Catalog<Project>) -> Bool {
    keeps_originals(catalog, before)
  }
}

fn make_call<Tables: Checked + Holds<From> + Holds<To>, From: Owned + Copy, To: Owned>(
  edit catalog: Catalog<Tables>,
  call: Call<From, To>,
) {
  claim if Tables.in_step(old catalog) { Tables.in_step(catalog) }
  claim if Tables.in_step(old catalog) { Tables.can_undo(catalog, old catalog) }
  claim keeps_links(catalog.register, old catalog.register)
  claim if succeeds {
    catalog.register.revision.count > old catalog.register.revision.count
  } else {
    catalog.register.is_unedited(old catalog.register)
  }

  match call {
    :add_link(name, on_delete) => { _ = catalog.add_link<From, To>(name, on_delete) }
    :require_link(link) => catalog.require_link(link)
    :insert(value, links) => { _ = catalog.insert(value, links) }
    :update(id, value) => catalog.update(id, (edit it) => it = value)
    :set_link(link, referrer, target) => catalog.set_link(link, referrer, target)
    :clear_link(link, referrer) => catalog.clear_link(link, referrer)
  }
}

// Whether each number belongs to just one table, and finds that table's functions.
spec fn is_enrolled(project: Project, enrolled: [EnrolledTable<Project>]) -> Bool {
  (if project.tasks.number is some(number) {
    number < enrolled.size and project.people.number != number
  })
    and (if project.people.number is some(number) { number < enrolled.size })
    and every number, table in enrolled {
      (project.tasks.number == number and identical(table, enrolled_table<Project, Task>()))
        or (project.people.number == number and identical(table, enrolled_table<Project, Person>()))
    }
}

spec fn keeps_numbers(project: Project, before: Project) -> Bool {
  (before.tasks.number is none or project.tasks.number == before.tasks.number)
    and (before.people.number is none or project.people.number == before.people.number)
}

// Whether it still has the same links, and the same transactions open.
spec fn keeps_links(register: Register, before: Register) -> Bool {
  identical(register.journal.savepoints, before.journal.savepoints)
    and register.links.size >= before.links.size
    and every number, link in before.links {
      register.links[number].id == link.id
        and register.links[number].from_table == link.from_table
        and register.links[number].to_table == link.to_table
    }
}

// Whether each open transaction can still bring back the values that it began with.
spec fn keeps_originals(catalog: Catalog<Project>, before: Catalog<Project>) -> Bool {
  restores_like(catalog.tables.tasks, before.tables.tasks, before.register.journal.savepoints.size)
    and restores_like(
      catalog.tables.people, before.tables.people, before.register.journal.savepoints.size,
    )
}

spec fn restores_like<T: Owned>(table: Table<T>, before: Table<T>, depth: Int) -> Bool {
  table.originals.restores_like(table.values, before.originals, before.values, depth)
}
