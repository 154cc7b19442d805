// What applying a plan does to the sample tables' values.

part of proved

fn without_values(
  project: Project,
  enrolled: [EnrolledTable<Project>],
  deleted: [Deletion],
) -> Project {
  claim if is_enrolled(project, enrolled) {
    is_without(result.tasks, project.tasks, deleted)
      and is_without(result.people, project.people, deleted)
  }

  claim if is_enrolled(project, enrolled) {
    keeps_levels(result.tasks, project.tasks) and keeps_levels(result.people, project.people)
  }

  var rest = copy project
  tables.remove_values(edit rest, enrolled, deleted)
  rest
}

spec fn is_without<T: Owned>(table: Table<T>, before: Table<T>, deleted: [Deletion]) -> Bool {
  table.number == before.number and every record: RecordId {
    if before.number == record.table and (any it in deleted { it.record == record }) {
      not table.values.has(record)
    } else {
      identical(table.values.get(record), before.values.get(record))
    }
  }
}

spec fn keeps_levels<T: Owned>(table: Table<T>, before: Table<T>) -> Bool {
  table.originals.levels.size == before.originals.levels.size
    and restores_like(table, before, before.originals.levels.size)
}
