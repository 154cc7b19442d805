# Reviews

## 2027-01-07, at 487f13c
Two bugs, both around undoing with a copy, and neither harms a record or a link. I found no wrong plan, refusal, commit or rollback.

### Bugs
**1. A copy costs what the catalog held at its largest, even if that was rolled back.**
- Input: a catalog has a customer and her order, joined by a cascading link. Insert 1,000,000 linked orders for a second customer in a transaction that fails, and delete that customer. Two records are left. Then undo as README.md says, with `saved = copy shop` before each `update`.
- Right answer: it costs about what it does on the same two records with no such past. That's 7 ms for 10,000 edits, and 13 MB for the whole program with 100 copies kept.
- What it did: 10,000 edits took 51 s, and keeping 100 copies took 2.5 GB (the import alone peaks at about 0.4 GB). So each copy of two records is about 5 ms and over 20 MB. It's the same if the million are committed and then deleted.

**2. `Missing` can name the wrong table, and so say that a live record doesn't exist.**
- Input, with tests/shop.tests's `empty_shop()`: insert a customer; `saved = copy shop`; insert an order; `shop = saved`; insert an invoice. Then print the failure of `plan_delete(order)` or `update(order, …)`.
- Right answer: "orders #1 doesn't exist". The id is an `Id<Order>`, and README.md says that an undone id is "missing, like a deleted record's".
- What it did: "invoices #1 doesn't exist", though invoices #1 does exist. Before the invoice is inserted, it says "#1 of an unknown table doesn't exist". The call is rightly refused. I saw it only where the table was first used after the copy was taken.

### For the owner to decide
I tried each gap that README.md or NOTES.md names, and these could hurt a user. The first is named nowhere.
- **A refused `insert` destroys a value that can't be copied.** Insert a `unique` voucher with a link to a deleted record. It fails with `Missing`, and the voucher is neither in the table nor handed back. The catalog is unchanged, but is that what "a call that's refused changes nothing" should mean?
- **A copy kept from a transaction turns off required links, silently.** After `draft = shop.transaction((edit tx) => copy tx)` and `shop = draft`, a later transaction inserts a record without its required link, and succeeds. You've settled that such a copy stays inside. Should editing one still give no warning?
- **Updating a value that can't be copied panics inside a transaction,** even if that transaction inserted it, when a rollback wouldn't need the old value.
- **In a test with parameters, an undone id finds the record that took its place,** unless the test has `with Random = FakeRandom.new()`. It happened on the first generated run. A plain test is fine.
- **A `Holds` line that also resets another table isn't caught.** A link then points at a record that `has` doesn't find. It would take an odd line to do this.

### What I tried
- README.md's first program, from a new project by `stet add`.
- 6,000 random runs of 200 steps against a model of my own, on one table with up to six links to itself. They mixed circles, ties, required links, forced and old plans, transactions four deep, and copies put back at each depth. They checked the lists and their order, the preview's line count, the length of a refusal's chain, `gaps`, and that a plan reads the same after a rollback. All agreed.
- Optional, list, text and NaN values, empty names and names with line breaks, no roots and repeated roots. The compiler refuses a forged `Id` or `Link`, and an `update` whose closure reads the catalog.
- 100,000 and 1,000,000 records: one record with all the blocking links, a forced plan with required links, a million small rollbacks, a million inner transactions, a refusal through a circle of a million, and a large value updated again and again. Each took under 3 s, apart from bug 1. Transactions also nested 5,000 deep.

### What's called proved
In a scratch copy I made the preview leave out its blocking links, made `plan_delete` and `plan_forced_delete` ignore their record, and swapped `set_link`'s two records. `stet prove` still passed. README.md now says plainly that those jobs are only tested.
