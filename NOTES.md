# Notes

## Open questions about the spec
- **Where does a link's value live?** The spec doesn't say. Here it's in the catalog, beside the record, and not in a field of the record's own type. So no edit of a record can break a link, but an `Id` that's kept in a field is only a value, and nothing checks it.
- **What does "committed" cover?** Here each call commits by itself, whole or not at all. There are no transactions of several calls, so a circle of links is closed by setting its last link after the records exist.
- **Which later edits make a plan stale?** Here all of them do, even one to a record that the plan doesn't touch.
- **May the package use `Random`?** Putting back a copy rewinds any counter, and records of the user's own types can't be compared. So each edit draws a 63-bit stamp, which is how a plan, an id or a link knows that its history was undone. The price is that users grant `Random`, and can't edit a catalog in code that says `uses nothing`. The other way is to forbid copies and offer `save` and `restore` methods, which would break every program that copies a catalog.
- **Should a link work in a second catalog that was built alike?** Here it panics, since nothing tells that from a link that was undone. To share links, declare them once and copy the empty catalog. The other way is to match links by their names, which would then have to be different.
- **Is it enough to trust a `Holds` line to do nothing else?** One that also replaces another table isn't noticed, and leaves links to records that `get` can't find. Catching it would mean checking every table on every edit.

## Rules that must always hold
1. No link ever points at a missing record.
2. A deletion removes the records that I named and those that cascade from them, and nothing else. It does just what its preview showed.
3. A deletion is blocked exactly when a record that would survive it has a blocking link to one that wouldn't, and the refusal shows the chain from a record that I named to that survivor.
4. A plan made before a later edit is rejected as stale, even if the catalog was put back from a copy before that edit.
5. A call that's refused changes nothing.
6. An id never finds another record, even if its own was deleted or undone, or is in another catalog. Nor does a link ever act as another link.
7. A record never lacks a link that I've made required.

## Other rules
- Every accepted call that edits makes plans stale, even if it sets a link to the target that it had, or applies an empty plan. Reading, planning and refused calls don't.
- A plan is only for the state that it was made in. An unedited copy of that state accepts it, even if it's put back after other edits. An earlier copy, an edited one or another catalog rejects it, even if it holds the same records. (All catalogs that have never been edited are in one state.)
- Ids and links belong to the catalog that made them, and to its later copies. In any other, an id is missing, and a link panics, even if that catalog declared one just like it.
- A record's number, as in "customers #2", is only for people to read. After an undo a new record can get the same one, so compare whole ids.
- A required link can't have the rule `:clear`, and can't be made optional again. To require a link from a table to itself, or all the links of a circle, insert and link the first records before you require it.
- A record's own link to itself never blocks its deletion.
- If several survivors block a deletion, the refusal shows one whose chain is shortest.
- Naming a record twice in one deletion is the same as naming it once. Giving one link twice in an insert is refused.
- `ids` and `referrers` list the oldest record first.
- Names of tables and links are only for messages, and needn't be different.
