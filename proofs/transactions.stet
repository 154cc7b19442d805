// What each step of a transaction does to the sample tables' values.

part of proved

// The loop in `follow_all` is generic, so no invariant there can name these tables.
fn after_step(project: Project, enrolled: [EnrolledTable<Project>], step: Step) -> Project {
  claim if is_enrolled(project, enrolled) { have_followed(result, project, step, enrolled.size) }

  var next = copy project
  tables.follow_all(edit next, enrolled, step)
  next
}

// Whether that many tables have taken the step, and the rest are as they were.
spec fn have_followed(project: Project, before: Project, step: Step, count: Int) -> Bool {
  has_followed(project.tasks, before.tasks, step, count)
    and has_followed(project.people, before.people, step, count)
}

spec fn has_followed<T: Owned>(table: Table<T>, before: Table<T>, step: Step, count: Int) -> Bool {
  if before.number is some(number) and number < count {
    table.number == number
      and table.originals.has_followed(step, table.values, before.originals, before.values)
  } else {
    identical(table, before)
  }
}

// Whether the tables have taken that step, and have the numbers and functions that they had.
spec fn has_stepped(catalog: Catalog<Project>, before: Catalog<Project>, step: Step) -> Bool {
  have_followed(catalog.tables, before.tables, step, before.enrolled.size)
    and identical(catalog.enrolled, before.enrolled)
    and catalog.register.table_count() == before.register.table_count()
    and catalog.register.journal.savepoints.size
      == before.register.journal.savepoints.size + if step == :begin { 1 } else { -1 }
}

// Whether a transaction began at `start`, and its block took the catalog from `began` to `ended`.
spec fn has_run(start: Catalog<Project>, began: Catalog<Project>, ended: Catalog<Project>) -> Bool {
  is_in_step(start)
    and has_stepped(began, start, :begin)
    and is_in_step(ended)
    and keeps_numbers(ended.tables, began.tables)
    and keeps_originals(ended, began)
    and ended.register.journal.savepoints.size == began.register.journal.savepoints.size
}

proof fn beginning_stays_in_step(start: Catalog<Project>, began: Catalog<Project>) {
  claim if is_in_step(start)
      and has_stepped(began, start, :begin)
      and identical(began.register.records, start.register.records) {
    is_in_step(began)
  }
}

proof fn rollback_restores_values(
  start: Catalog<Project>,
  began: Catalog<Project>,
  ended: Catalog<Project>,
  after: Catalog<Project>,
) {
  claim if has_run(start, began, ended)
      and has_stepped(after, ended, :roll_back)
      and is_restored(after.register, start.register) {
    has_same_values(after, start)
      and is_in_step(after)
      and keeps_numbers(after.tables, start.tables)
      and keeps_originals(after, start)
  }
}

proof fn commit_keeps_values(
  start: Catalog<Project>,
  began: Catalog<Project>,
  ended: Catalog<Project>,
  after: Catalog<Project>,
) {
  claim if has_run(start, began, ended)
      and has_stepped(after, ended, :commit)
      and identical(after.register.records, ended.register.records) {
    has_same_values(after, ended)
      and is_in_step(after)
      and keeps_numbers(after.tables, start.tables)
      and keeps_originals(after, start)
  }
}
