# Reviews

## 2027-01-07, at 487f13c
Two bugs, both around undoing with a copy, and neither harms a record or a link. I found no wrong plan, refusal, commit or rollback.

### Bugs
**1. A copy costs what the catalog held at its largest, even if that was rolled back.**
- Input: a catalog has a customer and her order, joined by a cascading link. Insert 1,000,000 linked orders for a second customer in a transaction that fails, and delete that customer. Two records are left. Then undo as README.md says, with `saved = copy shop` before each `update`.
- Right answer: it costs about what it does on the same two records with no such past. That's 7 ms for 10,000 edits, and 13 MB for the whole program with 100 copies kept.
- What it did: 10,000 edits took 51 s, and keeping 100 copies took 2.5 GB (the import alone peaks at about 0.4 GB). So each copy of two records is about 5 ms and over 20 MB. It's the same if the million are committed and then deleted.

**2. `Missing` can name the wrong table, and so say that a live record doesn't exist.**
- Input, with tests/shop.tests's `empty_shop()`: insert a customer; `saved = copy shop`; insert an order; `shop = saved`; insert an invoice. Then print the failure of `plan_delete(order)` or `update(order, …)`.
- Right answer: "orders #1 doesn't exist". The id is an `Id<Order>`, and README.md says that an undone id is "missing, like a deleted record's".
- What it did: "invoices #1 doesn't exist", though invoices #1 does exist. Before the invoice is inserted, it says "#1 of an unknown table doesn't exist". The call is rightly refused. I saw it only where the table was first used after the copy was taken.

### For the owner to decide
I tried each gap that README.md or NOTES.md names, and these could hurt a user. The first is named nowhere.
- **A refused `insert` destroys a value that can't be copied.** Insert a `unique` voucher with a link to a deleted record. It fails with `Missing`, and the voucher is neither in the table nor handed back. The catalog is unchanged, but is that what "a call that's refused changes nothing" should mean?
- **A copy kept from a transaction turns off required links, silently.** After `draft = shop.transaction((edit tx) => copy tx)` and `shop = draft`, a later transaction inserts a record without its required link, and succeeds. You've settled that such a copy stays inside. Should editing one still give no warning?
- **Updating a value that can't be copied panics inside a transaction,** even if that transaction inserted it, when a rollback wouldn't need the old value.
- **In a test with parameters, an undone id finds the record that took its place,** unless the test has `with Random = FakeRandom.new()`. It happened on the first generated run. A plain test is fine.
- **A `Holds` line that also resets another table isn't caught.** A link then points at a record that `has` doesn't find. It would take an odd line to do this.

### What I tried
- README.md's first program, from a new project by `stet add`.
- 6,000 random runs of 200 steps against a model of my own, on one table with up to six links to itself. They mixed circles, ties, required links, forced and old plans, transactions four deep, and copies put back at each depth. They checked the lists and their order, the preview's line count, the length of a refusal's chain, `gaps`, and that a plan reads the same after a rollback. All agreed.
- Optional, list, text and NaN values, empty names and names with line breaks, no roots and repeated roots. The compiler refuses a forged `Id` or `Link`, and an `update` whose closure reads the catalog.
- 100,000 and 1,000,000 records: one record with all the blocking links, a forced plan with required links, a million small rollbacks, a million inner transactions, a refusal through a circle of a million, and a large value updated again and again. Each took under 3 s, apart from bug 1. Transactions also nested 5,000 deep.

### What's called proved
In a scratch copy I made the preview leave out its blocking links, made `plan_delete` and `plan_forced_delete` ignore their record, and swapped `set_link`'s two records. `stet prove` still passed. README.md now says plainly that those jobs are only tested.

## 2027-01-07, a second review, at 75c60dc
I found no new bug. The code hasn't changed since the review above, so its two bugs are still open. Its bug 2 also happens with no copy: give one shop's `Id<Customer>` to another whose first record is an order, and `update` fails with "orders #1 doesn't exist", though that order exists.

### For the owner to decide
Each of these is documented or looks deliberate, but could hurt a user. The worst is first.
- **An undone or foreign id can find another record, and delete it.** README.md gives the odds as one in four billion for one pair of ids, while rule 6 of NOTES.md says "never". A caller that keeps many ids has many pairs. I took `saved = copy shop`, and then repeatedly inserted an order, kept its id in a Map and put `saved` back. In all nine runs a new id equaled an undone one, after 33,000 to 139,000 rounds. The old id then read the new order, and its plan deleted that order. Fresh catalogs with one customer each did the same, after 17,000 to 102,000 catalogs. Rollbacks aren't affected. Are those odds enough, or should rule 6 hold as it's worded?
- **A block that gives up without failing commits the half that it did.** In a block that returns an optional, update Ann, and then write `try tx.get(bob)` for a deleted Bob before updating him. The transaction returns none, and Ann's update is committed. NOTES.md says that a block commits if it "ends normally", but `try` is the usual way to give up on what `get` and `target` return, and README.md doesn't warn of it.
- **A value is copied once for each inner transaction that updates it.** README.md says just "An updated value is copied once". An import ran in one transaction, and added a line to one log record for each of 50,000 rows. That took under 0.1 s. With an inner transaction for each row, so that a bad row can be skipped, it took 36 s.
- **A long transaction's memory follows its calls, even some that were rolled back.** Inside one transaction, 10,000,000 inner ones each inserted an order without its required link, and failed. That peaked at 815 MB with three records in the catalog, against 13 MB if the orders had the link. Setting one record's link 10,000,000 times peaked at 1.2 GB.
- **`Table.new_unique` doesn't take every value that can't be copied.** The compiler refuses `insert` for a `unique type` that has a `cleanup`, and refuses the table for one that `must finish`. A plain `unique type` and an `io.File` work. README.md names no such limit.

### What I tried
- 60,000 random runs of 15 or 200 steps against a new model, on three tables with up to eight links between any two. Most runs were short, so that tables were often first used inside nested transactions or after a copy. After each step they compared the value and links of every id ever returned. They also checked forced, ordinary and old plans, refusals and `gaps`. All agreed, and the model caught both faults that I planted in a scratch copy.
- The package as a dependency of a new project: `stet release` of both, a caller under `must only panic explicitly`, `stet prove deps`, README.md's example of forcing a required link, and catching each kind of failure from one transaction.
- Builds for JavaScript and WebAssembly, with a forced plan of up to 200,000 links, a refused commit and an undo. Both gave the right answers.
- Tables of optionals, tuples, Maps, `Frozen` and `Box` values, through nested rollbacks. Also ranged types beside their base types, and records that hold ids, a plan or a whole catalog.
- Copies edited by eight tasks, which refused each other's ids and plans, and a transaction whose wait hit a deadline. The compiler refuses a block that reads the catalog by its outer name, and an `Id` read from JSON.
- Times: inserts and deletions at 120 table sizes up to 917,000, around where a hash table might grow, 1,000 declared links, moving 917,000 links and rolling back, and reading a table that had shrunk. None was out of line. README.md's 500 MB for a million records held, at 518 MB.
