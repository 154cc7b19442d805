# Notes

## Open questions about the spec
- **Where does a link's value live?** The spec doesn't say. Here it's in the catalog, beside the record, and not in a field of the record's own type. So no edit of a record can break a link, but an `Id` that's kept in a field is only a value, and nothing checks it.
- **What does "committed" cover?** Here each call commits by itself, whole or not at all. There are no transactions of several calls, so a circle of links is closed by setting its last link after the records exist.
- **Which later edits make a plan stale?** Here all of them do, even one to a record that the plan doesn't touch.

## Rules that must always hold
1. No link ever points at a missing record.
2. A deletion removes the records that I named and those that cascade from them, and nothing else. It does just what its preview showed.
3. A deletion is blocked exactly when a record that would survive it has a blocking link to one that wouldn't, and the refusal shows the chain from a record that I named to that survivor.
4. A plan made before a later edit is rejected as stale.
5. A call that's refused changes nothing.
6. The id of a deleted record never finds another record.
7. A record never lacks a link that I've made required.
