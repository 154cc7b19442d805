# Notes

## Open questions about the spec
None.

## Rules that must always hold
1. No link ever points at a missing record, even inside a transaction.
2. A deletion removes the records that I named and those that cascade from them, and nothing else. Even a forced one never deletes a record for blocking it. It does just what its preview showed.
3. A deletion that I haven't forced is blocked exactly when a record that would survive it has a blocking link to one that wouldn't, so a record's link to itself never blocks. Every deletion that a survivor stops, forced or not, shows a real chain from a record that I named to that survivor. A refused commit lists its gaps without chains, even if a forced plan made them.
4. A plan never acts on a state other than the one that it was made in. One made before a later edit is rejected as stale, unless that edit has been undone. One made after an edit that was undone is stale, whatever edits follow.
5. A call that's refused changes nothing.
6. An id never finds another record, even if its own was deleted or undone, or is in another catalog. Nor does a link ever act as another link. Across catalogs, and edits that were undone with a copy, this rule and rule 4 rest on the stamp below 2^63 − 1 that each edit draws. The chance of a mistake is one in 2^63 for a pair of ids, a pair of links, or a plan and a state.
7. Outside a transaction, a record never lacks a link that I've made required.
8. A transaction is all or nothing. After a rollback, every record, value, link and requirement is as it was when that transaction began. So is the order of every list, of a new plan's lines and of a refusal's chain.

## Other rules
- Every accepted call that edits makes plans stale, even if it touches nothing in the plan, sets a link to the target that it had, or applies an empty plan. Reading, planning and refused calls don't.
- An unedited copy of a plan's state accepts the plan, even if it's put back after other edits. An earlier copy, an edited one or another catalog rejects it, even if it holds the same records. All catalogs that have never been edited are in one state.
- A forced plan that's stale is refused as stale, even if a required link would stop it too.
- Ids and links belong to the catalog that made them, and to its later copies. In any other, an id is missing, and a link panics, even if that catalog declared one just like it.
- A record's number, as in "customers #2", is only for people to read. Once a copy is put back, a new record can get the same one, so compare whole ids.
- A required link can't be made optional again. Only a rollback or a copy undoes the requirement.
- Naming a record twice in one deletion is the same as naming it once.
- Names of tables and links are only for messages, and needn't be different.
