// The sample catalog that the laws are about, and every edit that a user could make to it.

part of proved

// With two tables, a link can stay in its table or leave it, and an edit could hit the wrong one.
pub data Task { hours: Int }
pub data Person { name: Text }
pub data Project { tasks: Table<Task>, people: Table<Person> }

Project is Holds<Task> {
  fn table(self) -> read Table<Task> { @tasks }
  fn edit_table(edit self, change: fn(edit Table<Task>)) { change(edit @tasks) }
}

Project is Holds<Person> {
  fn table(self) -> read Table<Person> { @people }
  fn edit_table(edit self, change: fn(edit Table<Person>)) { change(edit @people) }
}

// Each public method that edits a catalog has a case here, or in Edit if it's for no one table.
pub type Call<From: Owned, To: Owned> =
  | add_link(Text, OnDelete)
  | require_link(Link<From, To>)
  | insert(From, List<LinkTo<From>>)
  | update(Id<From>, From)
  | set_link(Link<From, To>, Id<From>, Id<To>)
  | clear_link(Link<From, To>, Id<From>)

pub type Edit =
  | task_to_task(Call<Task, Task>)
  | task_to_person(Call<Task, Person>)
  | person_to_task(Call<Person, Task>)
  | person_to_person(Call<Person, Person>)
  | apply(Plan)
  | transaction(List<Edit>, Ending)

pub type Ending = normal | failure
pub data GaveUp {}
