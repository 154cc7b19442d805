// Typed tables joined by declared links. Deleting a record cascades, clears links or is refused,
// and the whole effect can be previewed.
//
// This module keeps the records' values, and gives types to the ids that register.stet works
// with.

pub module

import ./deletion
import ./failures
import ./register { Register, Pointer }
import ./ids
import ./originals { Originals, Step }
import ./relation { Relation }
import ./revision { Revision }
import ./shrinking { ShrinkingMap }

pub type RecordId = ids.RecordId
pub type LinkId = ids.LinkId
pub type Reference = ids.Reference
pub type OnDelete = relation.OnDelete
pub type Plan = deletion.Plan
pub type Deletion = deletion.Deletion
pub type Blocked = deletion.Blocked
pub type Stale = deletion.Stale
pub type Missing = failures.Missing
pub type LinkError = failures.LinkError
pub type Incomplete = failures.Incomplete
pub type Gap = ids.Gap

// Refers to a record of type T, in the catalog that it came from and in later copies of that. In
// any other, the record is missing.
pub type Id<T> { pub readonly record: RecordId }

// A declared link, by which each record of type From can point at one record of type To. It
// belongs to the catalog that declared it, and to later copies of that. Any other panics if it's
// given the link.
pub type Link<From, To> { pub readonly id: LinkId }

// A link and its target, for a record of type From that's about to be inserted.
pub type LinkTo<From> { internal readonly pointer: Pointer }

pub fn Link.to(self, target: Id<To>) -> LinkTo<From> {
  claim result.pointer.link == @id and result.pointer.target == target.record

  LinkTo { pointer: Pointer { link: @id, target: target.record } }
}

// The records of one type. Put one for each type in a record of your own, and give that to
// Catalog.new. From then on, the table is read and changed through the catalog.
pub type Table<T: Owned> {
  name: Text,
  // The catalog numbers a table when it first needs it.
  internal readonly number: Size? = none,
  internal readonly values: ShrinkingMap<RecordId, T> = ShrinkingMap.new(),
  internal readonly originals: Originals<T> = Originals.new(),
  // `update` takes any type of value, so it can't copy one by itself.
  copier: (fn(T) -> T)?,
  // Shows whether an edit through a `Holds` line arrived here.
  edit_count: Int = 0,
}
  claim if @copier is some(copier) {
    every value: T { identical(copier(value), value) }
  }

// The name is used in messages.
pub fn Table.new<T: Owned + Copy>(take name: Text) -> Table<T> {
  Table { name, copier: copy_of<T>(_) }
}

// Makes a table for values that can't be copied. Inside a transaction its records can be inserted,
// linked and deleted, but `update` panics, since a rollback couldn't bring the old value back.
pub fn Table.new_unique(take name: Text) -> Table<T> { Table { name, copier: none } }

fn copy_of<T: Copy>(value: T) -> T { copy value }

// Keeps a copy of a value that's about to be edited, if a rollback would need it.
fn Table.keep_original(edit self, record: RecordId) {
  if @originals.levels.is_empty() { return }
  copier = @copier else panic("a value that can't be copied can't be updated in a transaction")
  if @originals.needs(record) { @originals.offer(record, copier(@values.at(record))) }
}

// Says which field of your record of tables is the table of T. Both members have to name the same
// field, and do nothing else. An edit panics unless `edit_table` calls `change` once, on the table
// that `table` returns.
pub trait Holds<T: Owned>: Owned {
  table(self) -> read Table<T> uses nothing
  edit_table(edit self, change: fn(edit Table<T>)) uses nothing
}

// Owns a set of tables, and the links between them. A call that fails changes nothing.
pub type Catalog<Tables: Owned> {
  internal readonly tables: Tables,
  internal readonly register: Register,
  // The tables that have been given numbers, in the order of those.
  internal readonly enrolled: List<EnrolledTable<Tables>> = [],
}

pub fn Catalog.new(take tables: Tables) -> Catalog<Tables> {
  Catalog { tables, register: Register() }
}

// Declares a link, which starts out clear in every record. From and To may be the same type. The
// name is used in messages.
pub fn Catalog.add_link<Tables: Holds<From> + Holds<To>, From: Owned, To: Owned>(
  edit self,
  name: Str,
  on_delete: OnDelete,
) -> Link<From, To> uses Random {
  claim @declares(result) and @register.links[result.id.number].on_delete == on_delete

  from_table = @enroll<From>()
  to_table = @enroll<To>()
  Link { id: @register.add_link(name, from_table, to_table, on_delete) }
}

// From now on, every record of type From has to have this link. Fails if one already lacks it, or
// if it's a link that deletions clear. In a transaction, records may lack it until the commit.
pub fn Catalog.require_link<Tables: Owned, From, To>(edit self, link: Link<From, To>)
    fails LinkError uses Random {
  @check_link(link.id)
  @register.require_link(link.id)
}

// Adds a record to the table of its type, and returns an id that no other record has had. Its links
// are given as in `[placed_by.to(customer)]`, and those that are left out start clear.
pub fn Catalog.insert<Tables: Holds<T>, T: Owned>(
  edit self,
  take value: T,
  links: [LinkTo<T>] = [],
) -> Id<T> fails Missing | LinkError uses Random {
  for link in links { @check_link(link.pointer.link) }
  record = @register.insert(@enroll<T>(), links.map(link => link.pointer))

  // A closure can't move what it captures, but it can empty an optional.
  var unstored: T? = value
  edit_checked<Tables, T>(edit @tables, (edit table) => {
    stored = unstored.take() else panic("edit_checked calls its closure only once")
    table.values.set(record, stored)
    table.originals.offer(record, none)
  })

  Id { record }
}

// Lets `change` edit a record's value in place.
pub fn Catalog.update<Tables: Holds<T>, T: Owned>(
  edit self,
  id: Id<T>,
  change: pure fn(edit T) uses nothing,
) fails Missing uses Random {
  @register.touch(id.record, @enroll<T>())
  edit_checked<Tables, T>(edit @tables, (edit table) => {
    table.keep_original(id.record)
    change(edit table.values.at(id.record))
  })
}

// Points a record's link at the target, in place of any earlier one.
pub fn Catalog.set_link<Tables: Owned, From, To>(
  edit self,
  link: Link<From, To>,
  referrer: Id<From>,
  target: Id<To>,
) fails Missing uses Random {
  @check_link(link.id)
  @register.set_link(link.id, referrer.record, target.record)
}

pub fn Catalog.clear_link<Tables: Owned, From, To>(
  edit self,
  link: Link<From, To>,
  referrer: Id<From>,
) fails Missing | LinkError uses Random {
  @check_link(link.id)
  @register.clear_link(link.id, referrer.record)
}

// Works out all that deleting a record would do, and changes nothing.
pub fn Catalog.plan_delete<Tables: Holds<T>, T: Owned>(self, id: Id<T>) -> Plan
    fails Missing | Blocked {
  @register.check_exists(id.record, @table<T>().name)
  @plan_delete_all([id.record])
}

// Plans one deletion of several records, from any tables. They can't block each other.
pub fn Catalog.plan_delete_all(self, records: [RecordId]) -> Plan fails Missing | Blocked {
  deletion.plan(@register, records)
}

// Plans a deletion that no link can block. A survivor's blocking link is cleared instead, and the
// plan lists it in `blocking`.
pub fn Catalog.plan_forced_delete<Tables: Holds<T>, T: Owned>(self, id: Id<T>) -> Plan
    fails Missing {
  @register.check_exists(id.record, @table<T>().name)
  @plan_forced_delete_all([id.record])
}

// The same for several records, from any tables.
pub fn Catalog.plan_forced_delete_all(self, records: [RecordId]) -> Plan fails Missing {
  deletion.plan_forced(@register, records)
}

// Does all that the plan lists, or fails if the catalog has been edited since the plan was made.
// A forced plan can clear a required link only inside a transaction, and is Blocked outside one.
pub fn Catalog.apply(edit self, plan: Plan) fails Stale | Blocked uses Random {
  deletion.apply(edit @register, plan)
  remove_values(edit @tables, @enrolled, plan.deleted)
}

// Runs the block as one transaction, and returns its result. If the block fails, all that it did to
// the catalog is undone, and this fails in the same way. Transactions may be nested.
//
// A block that returns anything commits, even if it gives up by returning none. To undo its edits,
// give up with `else fail`.
//
// Records may lack required links until the outermost block ends. If any still does, the
// transaction is undone, and fails with Incomplete.
//
// A copy that's made inside a transaction stays inside it. The block may put such a copy back, and
// this panics if it ends with any other catalog in place.
pub fn Catalog.transaction<Tables: Owned, R: Owned, E>(
  edit self,
  block: fn(edit Catalog<Tables>) -> R fails E | Incomplete,
) -> R fails E | Incomplete uses Random {
  @begin()
  began = @register.journal.innermost()
  outcome = block(edit self) catch problem {
    @check_inside(began)
    @roll_back()
    fail problem
  }

  @check_inside(began)
  @commit() catch incomplete {
    @roll_back()
    fail incomplete
  }

  outcome
}

// True inside a transaction's block, and for ever in a copy that was made there.
pub fn Catalog.is_in_transaction(self) -> Bool { @register.journal.is_open() }

pub fn Catalog.get<Tables: Holds<T>, T: Owned>(self, id: Id<T>) -> read T? {
  @table<T>().values.get(id.record)
}

pub fn Catalog.has<Tables: Holds<T>, T: Owned>(self, id: Id<T>) -> Bool {
  @table<T>().values.has(id.record)
}

pub fn Catalog.count<Tables: Holds<T>, T: Owned>(self) -> Size { @table<T>().values.entries.size }

// Returns the ids of all the records of type T, oldest first.
pub fn Catalog.ids<Tables: Holds<T>, T: Owned>(self) -> List<Id<T>> {
  oldest_first<T>(@table<T>().values.entries.keys())
}

// Gives a type to a record from a plan or a refusal. Returns none unless T's table has that record.
pub fn Catalog.id_of<Tables: Holds<T>, T: Owned>(self, record: RecordId) -> Id<T>? {
  id = Id<T> { record }
  if @has(id) { id } else { none }
}

// Returns the record that the referrer points at. Returns none if its link is clear, or it has been
// deleted.
pub fn Catalog.target<Tables: Owned, From, To>(
  self,
  link: Link<From, To>,
  referrer: Id<From>,
) -> Id<To>? {
  claim if result is some(target) { @register.records.has(target.record) }

  Id<To> { record: try @relation(link.id).targets.get(referrer.record) }
}

// Returns the records that point at the target by this link, oldest first.
pub fn Catalog.referrers<Tables: Owned, From, To>(
  self,
  link: Link<From, To>,
  target: Id<To>,
) -> List<Id<From>> {
  claim every referrer: Id<From> { result.has(referrer) == (@target(link, referrer) == target) }

  oldest_first<From>(@relation(link.id).referrers_of(target.record))
}

// Whether the link is one of this catalog's, between the tables of those types.
internal spec fn Catalog.declares<Tables: Holds<From> + Holds<To>, From: Owned, To: Owned>(
  self,
  link: Link<From, To>,
) -> Bool {
  @register.has_link(link.id)
    and @table<From>().number == @register.links[link.id.number].from_table
    and @table<To>().number == @register.links[link.id.number].to_table
}

fn Catalog.begin(edit self) {
  @register.begin()
  follow_all(edit @tables, @enrolled, :begin)
}

fn Catalog.commit(edit self) {
  @register.commit()
  follow_all(edit @tables, @enrolled, :commit)
}

fn Catalog.roll_back(edit self) {
  @register.roll_back()
  follow_all(edit @tables, @enrolled, :roll_back)
}

// A catalog from anywhere else lacks this transaction's journal, so it can be neither checked nor
// rolled back.
fn Catalog.check_inside(self, began: (Size, Revision?)) {
  if @register.journal.innermost() != began {
    panic("the catalog was replaced by one from outside its transaction")
  }
}

fn Catalog.check_link(self, link: LinkId) {
  if not @register.has_link(link) {
    panic("the link was declared in another catalog, or was undone")
  }
}

fn Catalog.relation(self, link: LinkId) -> read Relation {
  @check_link(link)
  @register.links[link.number]
}

fn Catalog.table<Tables: Holds<T>, T: Owned>(self) -> read Table<T> { @tables.table() }

// Returns the number of T's table, and first gives it one if it has none.
fn Catalog.enroll<Tables: Holds<T>, T: Owned>(edit self) -> Size {
  if @table<T>().number is some(number) { return number }
  number = @register.add_table(@tables.table().name)
  edit_checked<Tables, T>(edit @tables, (edit table) => {
    table.number = number
    table.originals.begin_all(@register.journal.savepoints.size)
  })

  @enrolled.push(enrolled_table<Tables, T>())
  number
}

// What a catalog can do to a table without knowing its type, as a plan and a transaction have to.
internal data EnrolledTable<Tables: Owned> {
  remove_value: fn(edit Tables, RecordId),
  follow: fn(edit Tables, Step),
}

// This and the two loops below are apart from Catalog's methods so that the proofs can name them.
internal fn enrolled_table<Tables: Holds<T>, T: Owned>() -> EnrolledTable<Tables> {
  EnrolledTable { remove_value: remove_value<Tables, T>(_, _), follow: follow<Tables, T>(_, _) }
}

internal fn remove_values<Tables: Owned>(
  edit tables: Tables,
  enrolled: [EnrolledTable<Tables>],
  deleted: [Deletion],
) {
  for it in deleted {
    enrolled[it.record.table].remove_value(edit tables, it.record)
  }
}

internal fn follow_all<Tables: Owned>(
  edit tables: Tables,
  enrolled: [EnrolledTable<Tables>],
  step: Step,
) {
  for table in enrolled { table.follow(edit tables, step) }
}

fn remove_value<Tables: Holds<T>, T: Owned>(edit tables: Tables, record: RecordId) {
  edit_checked<Tables, T>(edit tables, (edit table) => {
    table.originals.offer(record, table.values.swap_remove(record))
  })
}

fn follow<Tables: Holds<T>, T: Owned>(edit tables: Tables, step: Step) {
  edit_checked<Tables, T>(
    edit tables,
    (edit table) => table.originals.follow(step, edit table.values),
  )
}

// Every edit of a table comes through here. The user writes the `Holds` line, and a wrong one would
// leave links pointing at values that `get` can't find.
fn edit_checked<Tables: Holds<T>, T: Owned>(edit tables: Tables, change: fn(edit Table<T>)) {
  expected = tables.table().edit_count + 1
  var is_called = false
  tables.edit_table((edit table) => {
    if is_called {
      panic("a Holds line's `edit_table` has to call `change` only once")
    }

    is_called = true
    table.edit_count += 1
    change(edit table)
  })

  if tables.table().edit_count != expected {
    panic("a Holds line's `edit_table` has to change the table that its `table` returns")
  }
}

fn oldest_first<T>(take records: List<RecordId>) -> List<Id<T>> {
  claim every id: Id<T> { result.has(id) == records.has(id.record) }

  var sorted = take records
  sorted.sort_by_int(record => record.number)
  sorted.map(record => Id<T> { record })
}
