# tables
This Stet package keeps your records in memory, in typed tables, and checks the links between them as a database would. You say of each link whether deleting its target deletes the referrer, clears the link or is refused. You can preview the whole effect of a deletion before you apply it, even if the links form circles, and you can make several edits as one transaction.

Its main rules are [proved](#whats-proved): no link ever points at a missing record, a deletion does just what its plan lists, and a transaction is all or nothing. The wording of messages, the order of lists and the speed are [only tested](#whats-only-tested).

## Getting started
Make a program, and add this package to it. In place of `shop`, you can use any scope that you like.
```sh
stet new my_shop tool empty
cd my_shop
stet add PATH/TO/THIS/FOLDER shop/tables
echo "  may use Random" >> package.stet
```
The last line goes below the package's entry, and lets it draw the random numbers that tell two copies of a catalog apart.

Save this as src/main.stet. It puts two tables in a *catalog*, links three records, and then previews and applies a deletion.
```stet
import shop/tables { Blocked, Catalog, Holds, Table }

data Customer { name: Text }
data Order { cents: Int }

// A table for each type of record, and a line that says which is which.
data Shop {
  customers: Table<Customer> = Table.new("customers"),
  orders: Table<Order> = Table.new("orders"),
}

Shop is Holds<Customer> {
  fn table(self) -> read Table<Customer> { @customers }
  fn edit_table(edit self, change: fn(edit Table<Customer>)) { change(edit @customers) }
}

Shop is Holds<Order> {
  fn table(self) -> read Table<Order> { @orders }
  fn edit_table(edit self, change: fn(edit Table<Order>)) { change(edit @orders) }
}

fn main() {
  var shop = Catalog.new(Shop {})
  placed_by = shop.add_link<Order, Customer>("placed by", :cascade)
  referred_by = shop.add_link<Customer, Customer>("referred by", :clear)

  ann = shop.insert(Customer { name: "Ann" })
  _ = shop.insert(Customer { name: "Bob" }, [referred_by.to(ann)])
  _ = shop.insert(Order { cents: 950 }, [placed_by.to(ann)])

  plan = shop.plan_delete(ann) catch Blocked(refusal) {
    Console.print("{refusal}")
    return
  }

  Console.print("{plan}")
  shop.apply(plan)
}
```
Run it with `stet run`, and it prints the plan:
```text
delete customers #1
delete orders #1 (placed by: customers #1)
clear the link of customers #2 (referred by: customers #1)
```
If other modules use your catalog, write `pub Shop is Holds<…>`.

A longer demo goes on to a circle of links, a refusal and a stale plan. To see it, run this in the package's own folder:
```sh
stet run demo/main.stet
```
The snippets below are parts of such a program, and don't run by themselves.

## Links
Each link has one of three rules.

| Rule | When the link's target is deleted |
|-|-|
| `:cascade` | The referrer is deleted too. |
| `:clear` | The referrer stays, and its link is cleared. |
| `:block` | The deletion is refused, unless it would delete the referrer anyway, or you force it. |

A link is optional until you call `require_link`, and one whose rule is `:clear` can't be required. For many-to-many, use a table whose records have two links.

The catalog keeps each link beside its record. An `Id` in one of your own fields is only a value, and isn't checked.

## A catalog's methods
| Call | What it does | Fails with |
|-|-|-|
| `add_link<From, To>(name, rule)` | Declares a link, at any time. | |
| `require_link(link)` | Makes every `From` have the link, like NOT NULL. | `LinkError` |
| `insert(value, [link.to(id), …])` | Adds a record with its links, and returns its `Id`. | `Missing`, `LinkError` |
| `update(id, (edit value) => …)` | Edits a value in place. | `Missing` |
| `set_link(link, id, target)` | Points a link at a record. | `Missing` |
| `clear_link(link, id)` | Clears a link. | `Missing`, `LinkError` |
| `get(id)`, `has(id)`, `count<T>()`, `ids<T>()` | Read a table. | |
| `target(link, id)`, `referrers(link, id)` | Follow a link, forward or backward. | |
| `plan_delete(id)` | Returns a `Plan`, and changes nothing. | `Missing`, `Blocked` |
| `plan_delete_all([id.record, …])` | Plans one deletion of several records, from any tables. | `Missing`, `Blocked` |
| `plan_forced_delete(id)`, `plan_forced_delete_all([id.record, …])` | The same, but a link that would block is cleared. | `Missing` |
| `apply(plan)` | Does what the plan lists. | `Stale`, and `Blocked` if it forces a required link |
| `transaction((edit tx) => …)` | Runs the block, whole or not at all, and returns its result. | `Incomplete`, or what the block fails with |
| `is_in_transaction()` | Says whether one is open. | |
| `id_of<T>(record)` | Gives a type to a `RecordId` from a plan or a refusal. | |

A call that's refused changes nothing in the catalog, and every failure prints as text. `ids` and `referrers` list the oldest record first.

## Deleting
A deletion has two steps. Planning works out its whole effect, and `apply` carries that out. If you edit the catalog in between, `apply` fails with `Stale`, and you have to plan again.

A `Plan` prints as its preview, and has the lists `deleted`, `cleared` and `blocking`.

If a record that would survive has a blocking link to one that wouldn't, planning fails with `Blocked`. That has the `blocker()`, and the `chain` of references that leads to it. If there are several blockers, it shows one whose chain is shortest.

## Transactions
Outside a transaction, each call commits by itself. A transaction makes several edits, whole or not at all. Here every department requires a leader and every employee a department, so the first of each have to go in together:
```stet
sales = firm.transaction((edit tx) => {
  department = tx.insert(Department { name: "Sales" })
  ann = tx.insert(Employee { name: "Ann" }, [works_in.to(department)])
  tx.set_link(led_by, department, ann)
  department
})
```
`tx` is the catalog itself, so it has every method, and you can pass it to any helper that takes one.

**A block that returns anything commits, even if it returns none or false. Only a failure rolls it back.** So giving up with `else return none` or `try` keeps the edits so far, which below would be half of a transfer. To give up on a missing record, write `else fail`, with a failure of your own such as `data NoSuchOrder {}`:
```stet
shop.transaction((edit tx) => {
  tx.update(from, (edit order) => order.cents -= 300)
  cents = tx.get(to)?.cents else fail NoSuchOrder {}
  tx.update(to, (edit order) => order.cents += 300)
  cents + 300
})
```

- **If the block fails,** the transaction is rolled back, and fails in the same way. Deleted records come back with their ids, values and links, and every other edit is undone. An id that was undone is missing, and its number isn't used again. A link that was undone panics. A refused call that the block catches changes nothing.
- **Required links are checked at commit,** and every other refusal is immediate. If any record lacks one, the transaction is rolled back and fails with `Incomplete`. Its `gaps` each have a `record` and a `link`, in the order that the links were declared and then oldest record first. Without the `set_link` above, it prints `can't commit without the required links: departments #1 lacks "led by"`.
- **Transactions nest.** An inner rollback undoes only the inner edits, and an outer one undoes them all. Only the outermost commit checks required links.
- **Plans** work inside. Beginning and committing don't make one stale. A rollback makes the plans from before the transaction good again, and leaves stale any that were made after an edit that it undid.

## Forcing a deletion
Sometimes a record has to go anyway, as when a customer asks to be erased and her invoices must stay. A forced plan deletes the records that you name and those that cascade from them. Where a survivor's blocking link points at one of those, the survivor stays and that link is cleared.
```stet
plan = shop.plan_forced_delete(ann)
Console.print("{plan}")
if plan.blocking.is_empty() or is_confirmed(plan) { shop.apply(plan) }
```
```text
delete customers #1
delete orders #1 (placed by: customers #1)
clear the link of customers #2 (referred by: customers #1)
clear the blocking link of invoices #1 (sent to: customers #1)
clear the blocking link of invoices #1 (bills: orders #1)
```
`blocking` has those links, which aren't in `cleared`. They come last in the preview, starting with those that point nearest to a named record. If nothing blocks the deletion, the plan is just like the ordinary one. Forcing is for that one plan, and the links keep their rules.

**Forcing doesn't override `require_link`.** Outside a transaction, `apply` refuses a plan that would clear a required link, and changes nothing. It fails with a `Blocked` whose `is_forced` is true. That shows the first required link in `blocking`, and a shortest chain to it:
```text
can't delete customers #1: it's blocked by invoices #1 (sent to: customers #1), and that link is required
```
Apply it in a transaction, and give those records new targets before the commit:
```stet
shop.transaction((edit tx) => {
  invoices = tx.referrers(sent_to, ann)
  tx.apply(plan)
  for invoice in invoices { tx.set_link(sent_to, invoice, anonymous) }
})
```

## Undoing
To undo edits that have committed, keep `saved = copy shop`, and put it back with `shop = saved`. Take such copies outside transactions.

A plan that was made after any of the undone edits is then stale. An id that one of them returned is missing, like a deleted record's. A link that one of them declared can't be used again, and panics.

## Limits
### Copies and other catalogs
- **A copy made inside a transaction stays inside that transaction.** The block may put it back, and the commit or the rollback then works as usual. If the block ends with any other catalog in place, such as a copy from before it began, `transaction` panics. A copy that you keep afterward never commits, so its required links are never checked, and its `is_in_transaction()` stays true. Don't put one back as your catalog.
- **Undone edits and other catalogs are told apart by a random number.** The chance of a mistake is one in 2^63 for a pair of ids, a pair of links, or a plan and a state.
- **A test that has parameters gets generated answers from `Random`,** which often repeat. If it puts copies back, has several catalogs or keeps a link that was rolled back, give it `with Random = FakeRandom.new()`.
- **The two `plan_…_all` calls can name the wrong table.** Elsewhere, a `Missing` names an `Id` by its type's table, as in "orders #1 doesn't exist", wherever the id came from. These two take records without their types, and name one by its table's position, in the order that the catalog first used its tables. That's always right for a record that was deleted or rolled back here. For one that was undone with a copy, or is another catalog's, it can be the wrong table, or "an unknown table" if there's none in that position. The failure's `record` is always the one that you gave.

### Values that can't be copied
`Table.new` needs a type that can be copied. For one that can't, make the table with `Table.new_unique("name")`.
- **Such a value can't be updated inside a transaction,** and `update` panics if you try. Its record can still be inserted, linked and deleted in a transaction, and updated outside one.
- **A refused `insert` drops its value,** even one that can't be copied. You don't get it back.
- **`Table.new_unique` can't hold a type that has a `cleanup`, or that `must finish`.** The compiler refuses those.

## Time and memory
- **A deletion** takes time in proportion to the references that it reaches, plus its records times the number of declared links. It doesn't depend on the size of the tables. Building a million linked records and deleting them all takes one or two seconds, and about 650 MB. Forcing takes about as long as if the blocking links were ones that clear.
- **A transaction's** time and memory follow what it touches, plus a little for each table. Only `require_link` looks through the catalog's records. On a million records, 10,000 transactions of 26 records each take less than twice as long as the same edits outside.
- **A value is copied once for each transaction that updates it,** inner ones included. Adding a line to one log record for each of 50,000 rows took 6 s with an inner transaction for each row, and 2 ms without.
- **An open transaction's memory grows with each edit of a link,** even if it's the same link each time. A million such edits took 141 MB.
- **A copy's** time and memory follow what the catalog holds now, however much was deleted or rolled back before. A copy that's made inside a transaction also holds what the open transactions would need to roll back.
- **These times are averages over a run.** To keep copies cheap, a table or a link gives back its spare room each time that it has lost three quarters of its entries. The call that does so also moves the entries that are left.

## What's proved
A catalog keeps your values in its tables. Beside them it keeps a *register*, which says which records exist and how they're linked. The methods that you call pass your ids and links on to the register.

All of these rules are for calls that return, and say nothing about one that panics. A copy that was made inside a transaction counts as inside it for ever. What a plan "lists" is what's in its `deleted`, `cleared` and `blocking`, since the printed preview is only tested.

**These rules are proved of every catalog's register.**
- No link points at a missing record, even inside a transaction. Outside one, no record lacks a required link.
- An insert is accepted exactly when its targets exist, no link is given twice and, outside a transaction, no required link is left out. The new record has just the links that it was given.
- A link can be required exactly when its rule isn't `:clear` and, outside a transaction, every record of its table has it.
- Setting or clearing a link is accepted exactly when its records exist and, outside a transaction, no required link would be lost. It changes no other link.
- A plan, forced or not, deletes the records that were asked for and all that cascade from them, and nothing else. Planning always ends, whatever circles there are.
- An ordinary plan is refused exactly when a record that was asked for is missing, or one that would survive has a blocking link to one that wouldn't. A `Blocked` has a real chain, from a record that was asked for to such a survivor.
- A forced plan is refused only if a record that was asked for is missing. Its `blocking` has just the blocking links from survivors to the records that it deletes. An ordinary plan's is empty.
- A plan that isn't stale is refused only with a `Blocked`. That has a real chain, from a record that was asked for to a survivor, and ends at the first required link in `blocking`.
- Applying a plan removes just the records and links that it lists, along with those records' own links. A survivor only loses links whose rule is `:clear`, and the blocking links that the plan lists. No other edit removes a record, though a rollback removes those that it undoes.
- A rollback restores just the records, links and requirements that its transaction began with. A plan that was made after an edit that it undid stays stale, unless you put back a copy.
- A commit is refused exactly when it's the outermost and a record lacks a required link, and it lists just those records and links. Beginning and committing change no record or link, and make no plan stale.
- A new record never gets the id or the number of one that was deleted or rolled back, unless you put back a copy.
- Other catalogs, and edits that you undid with a copy, are told apart by a random number that each edit draws. If `Random` draws evenly, the chance that a new record gets a given id from there is one in 2^63. So is the chance that a link is mistaken for a given other one, or that a plan is accepted there. Even then, the plan does just what it lists.

**These are proved of the methods that you call,** on a sample catalog of two tables, in proved.stet. Your tables run the same generic code, but the rules aren't proved again for them. The edits include transactions, nested to any depth, whose blocks make any calls but don't replace the catalog.
- After any edits, the tables hold a value for just the records in the register.
- `get` and `has` find every record that `target` or `referrers` returns, for any link that the catalog declared.
- `apply` removes the values that its plan lists, and leaves every other as it was.
- A valid `insert` is accepted, and stores its value with just the links that it was given. An `insert` or an `update` changes no other value, and an edit of links changes none. (These are proved for calls on the first table.)
- A transaction that fails leaves every record, value, link and requirement as it was, and one that commits keeps all that its block did. It fails only if its block does, or its commit is refused.
- A plan is rejected if an edit has been accepted since it was made and not undone. One that's applied at once is accepted, unless it would force a required link outside a transaction.
- A refused edit changes no record or link of the register.
- A forced deletion never deletes a record for blocking it, and an ordinary one never costs a survivor a blocking link. If nothing blocks a deletion, its two plans are identical.

## What's only tested
The tests check the following, and no proof covers them.
- The four `plan_…` methods, `set_link`, `clear_link` and `require_link` pass on to the register the very records and links that you gave them, and `ids` and `id_of` return the right ids. Long random runs are compared with a plain model, and some of them put copies back, use other catalogs' ids or nest transactions.
- A printed preview has a line for all that its plan lists. Previews and failures are worded as shown here, and a `Missing` names the table that's described above.
- A plan lists each cleared or blocking link once, and lists the nearest records and blocking links first. A refusal's chain is a shortest one.
- `ids` and `referrers` list the oldest record first, and a refused commit's `gaps` are in order.
- A plan from before a transaction is accepted again after its rollback.
- A transaction passes on its block's own result or failure, and a copy can be put back inside one.
- Deletions and transactions are fast on large catalogs. test/large.stet deletes a million records as a tree, as a circle and one by one, test/large_transactions.stet runs small and large transactions on a million, and test/large_forced.stet forces 100,000 links.
- Ids stay apart with the real `Random`. test/large_undo.stet keeps a million that were undone, and a million from other catalogs.
- A copy's cost follows what the catalog holds. Random histories are compared with a catalog that has no past, and test/large_copies.stet copies one that has held a million records.

## What's checked at run time
Each method that takes a link checks that it was declared in this catalog, and panics if not.

Each transaction checks that its block ends with that transaction's catalog in place, and panics if not.

Each edit of a table checks that its `Holds` line calls `change` once, on the table that `table` returns, and panics if not. A line is still trusted to do nothing else.

## Working on the package
In this folder, `stet prove --thorough` proves the claims, and `stet test --thorough --scripts` runs the tests in tests/ and the large scripts in test/. Start reading at tables.stet, which has the methods that users call. NOTES.md lists the rules that a change has to keep.
