# Notes

## Open questions about the spec
None.

## Rules that must always hold
1. No link ever points at a missing record, even inside a transaction.
2. A deletion removes the records that I named and those that cascade from them, and nothing else. Even a forced one never deletes a record for blocking it. It does just what its preview showed.
3. A deletion that I haven't forced is blocked exactly when a record that would survive it has a blocking link to one that wouldn't. Every deletion that a survivor stops, forced or not, shows a real chain from a record that I named to that survivor.
4. A plan never acts on a state other than the one that it was made in. One made before a later edit is rejected as stale, unless that edit has been undone. One made after an edit that was undone is stale, whatever edits follow.
5. A call that's refused changes nothing.
6. An id never finds another record, even if its own was deleted or undone, or is in another catalog. Nor does a link ever act as another link. Across catalogs, and edits that were undone with a copy, this rule and rule 4 rest on chance: one in 2^63 for a pair of ids, a pair of links, or a plan and a state.
7. Outside a transaction, a record never lacks a link that I've made required.
8. A transaction is all or nothing. After a rollback, every record, value, link and requirement is as it was when that transaction began.

## Other rules
- Links stay in the catalog, beside their records. An id in a record's own field is only a value, and nothing checks it.
- The package may use random numbers. Each edit draws a stamp below 2^63 − 1, which is how a plan, an id or a link knows that its history was undone.
- The `Holds` line that names a table is trusted to do nothing else.
- Every accepted call that edits makes plans stale, even if it touches nothing in the plan, sets a link to the target that it had, or applies an empty plan. Reading, planning, refused calls, and beginning or committing a transaction don't.
- A plan that was good when a transaction began is good again after its rollback. One made after an edit that was rolled back is stale for ever.
- A plan is only for the state that it was made in. An unedited copy of that state accepts it, even if it's put back after other edits. An earlier copy, an edited one or another catalog rejects it, even if it holds the same records. (All catalogs that have never been edited are in one state.)
- Ids and links belong to the catalog that made them, and to its later copies. In any other, an id is missing, and a link panics, even if that catalog declared one just like it.
- A record's number, as in "customers #2", is only for people to read. A rollback never frees a number, but once a copy is put back a new record can get the same one, so compare whole ids.
- A missing id that has a type is named by that type's table, so planning its deletion needs a catalog that holds the type. A record without its type is named by its table's position.
- A required link can't have the rule `:clear`, and can't be made optional again. Only a rollback or a copy undoes the requirement.
- Outside a transaction, each call commits by itself. A transaction commits if its block returns anything, even none. Only if the block fails is it rolled back, and it then fails in the same way.
- Inside a transaction, a record may lack a required link. If any does at the outermost commit, that's rolled back and fails. The failure lists each such record with its link, in the order that the links were declared, and then oldest record first. Every other refusal is immediate, including that of requiring a `:clear` link.
- An inner rollback undoes only the inner edits. An outer one also undoes inner transactions that committed.
- After a rollback, the ids that it undid are missing, and a link that it undid panics. Lists are in their old order, and so are a new plan's lines and a refusal's chain.
- A transaction's time and memory follow what it touches. Only requiring a link looks through the records.
- A copy's time and memory follow what the catalog holds now, whatever it once held. A copy that's made inside a transaction also holds what the open transactions would need to roll back.
- A copy made inside a transaction stays inside that transaction. It can be put back there. One that's kept afterward never commits, so its required links are never checked. A transaction panics if its block ends with any other catalog in place.
- Values that can't be copied have their own kind of table, which `Table.new_unique` makes. Inside a transaction, updating one of its records panics.
- A record's own link to itself never blocks its deletion.
- If several survivors block an ordinary deletion, the refusal shows one whose chain is shortest.
- A forced plan clears each blocking link from a survivor to a record that it deletes. It lists those apart from the links that clear by their own rule, and last in its preview. Those that point nearest to a named record come first.
- If nothing blocks a deletion, its forced plan is just like the ordinary one. Forcing is for that one plan, and changes no link's rule.
- A required link wins over forcing. Outside a transaction, a forced plan that would clear one is refused when it's applied. The refusal shows the first such link in the plan's list, by a shortest chain. A stale plan is refused as stale first. Inside a transaction the plan is applied and the commit checks, and a refused commit lists its gaps without chains.
- Naming a record twice in one deletion is the same as naming it once. Giving one link twice in an insert is refused.
- `ids` and `referrers` list the oldest record first.
- Names of tables and links are only for messages, and needn't be different.
