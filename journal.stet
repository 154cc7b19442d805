// What the open transactions have done to a graph, so that it can be undone.

import ./ids { Gap, RecordId }
import ./relation { Cut, Relation }
import ./revision { Revision }

// One edit of a graph. A link is given by its number.
//   declared  A link was added, as the last one.
//   required  A link that wasn't required now is.
//   inserted  A record was added, with its links.
//   relinked  A record's link was set or cleared. If it had a target, that reference was cut.
//   removed   Records were removed, and the references from and to them were cut.
internal type Change =
  | declared
  | required(Size)
  | inserted(RecordId)
  | relinked(Size, RecordId, List<Cut>)
  | removed(List<RecordId>, List<Cut>)

// Where a transaction began.
internal data Savepoint {
  // Tells this transaction from every other.
  id: Revision,
  revision: Revision,
  change_count: Size,
}

internal type Journal {
  // One for each open transaction. The innermost is last.
  internal readonly savepoints: List<Savepoint> = [],
  changes: List<Change> = [],
  // Each gap that was let through, so that a commit needn't search the tables. Some may since have
  // been filled, deleted or undone.
  internal readonly deferred: Set<Gap> = Set(),
}

internal fn Journal.new() -> Journal { Journal {} }

internal fn Journal.is_open(self) -> Bool { not @savepoints.is_empty() }

// The innermost transaction's depth and id.
internal fn Journal.innermost(self) -> (Size, Revision?) {
  (@savepoints.size, @savepoints.last()?.id)
}

internal fn Journal.begin(edit self, id: Revision, revision: Revision) {
  @savepoints.push(Savepoint { id, revision, change_count: @changes.size })
}

internal fn Journal.note(edit self, take change: Change) {
  if @is_open() { @changes.push(change) }
}

internal fn Journal.defer(edit self, gap: Gap) { @deferred.add(gap) }

// An inner transaction's changes stay, since an outer one may still be rolled back.
internal fn Journal.commit(edit self) {
  require @is_open()

  @savepoints.pop()
  if not @is_open() { self = Journal() }
}

// Undoes the innermost transaction, and returns the revision that it began at.
internal fn Journal.roll_back(
  edit self,
  edit records: Set<RecordId>,
  edit links: List<Relation>,
) -> Revision {
  require @is_open()

  savepoint = @savepoints[@savepoints.size - 1]
  for change in reverse @changes[savepoint.change_count..] { change.undo(edit records, edit links) }
  @changes.truncate(savepoint.change_count)
  @commit()
  savepoint.revision
}

fn Change.undo(self, edit records: Set<RecordId>, edit links: List<Relation>) {
  match self {
    :declared => { _ = links.pop() }
    :required(number) => links[number].is_required = false
    :inserted(record) => {
      for edit relation in links {
        if relation.from_table == record.table { relation.clear(record) }
      }

      records.swap_remove(record)
    }
    :relinked(number, referrer, cuts) => {
      links[number].clear(referrer)
      mend_all(edit links, cuts)
    }
    :removed(doomed, cuts) => {
      records.extend(doomed)
      mend_all(edit links, cuts)
    }
  }
}

fn mend_all(edit links: List<Relation>, cuts: [Cut]) {
  for cut in reverse cuts { links[cut.reference.link.number].mend(cut) }
}
