# tables
Typed in-memory tables joined by declared links, with the reference checks that a database would give you. Deleting a record cascades, clears links or is refused, and you can preview the whole effect first. Links may form circles.

Add it to a Stet project with `stet add PATH/TO/THIS/FOLDER shop/tables`, where `shop` is any scope you like. Below its entry in your package.stet, write `may use Random`. Each edit draws a number, so that plans and ids can tell two copies of a catalog apart.

```stet
import shop/tables { Blocked, Catalog, Holds, Table }

data Customer { name: Text }
data Order { cents: Int }

// A table for each type of record, and a line that says which is which.
data Shop {
  customers: Table<Customer> = Table.new("customers"),
  orders: Table<Order> = Table.new("orders"),
}

Shop is Holds<Customer> {
  fn table(self) -> read Table<Customer> { @customers }
  fn edit_table(edit self, change: fn(edit Table<Customer>)) { change(edit @customers) }
}

Shop is Holds<Order> {
  fn table(self) -> read Table<Order> { @orders }
  fn edit_table(edit self, change: fn(edit Table<Order>)) { change(edit @orders) }
}

fn main() {
  var shop = Catalog.new(Shop {})
  placed_by = shop.add_link<Order, Customer>("placed by", :cascade)
  referred_by = shop.add_link<Customer, Customer>("referred by", :clear)

  ann = shop.insert(Customer { name: "Ann" })
  _ = shop.insert(Customer { name: "Bob" }, [referred_by.to(ann)])
  _ = shop.insert(Order { cents: 950 }, [placed_by.to(ann)])

  plan = shop.plan_delete(ann) catch Blocked(refusal) {
    Console.print("{refusal}")
    return
  }

  Console.print("{plan}")
  shop.apply(plan)
}
```
That prints:
```text
delete customers #1
delete orders #1 (placed by: customers #1)
clear the link of customers #2 (referred by: customers #1)
```
demo/main.stet goes on to a circle of links, a refusal and a stale plan. If other modules use your catalog, write `pub Shop is Holds<…>`.

## Links
The catalog keeps each link beside its record. An `Id` in one of your own fields is only a value, and isn't checked. For many-to-many, use a table whose records have two links.

| Rule | When the link's target is deleted |
|-|-|
| `:cascade` | The referrer is deleted too. |
| `:clear` | The referrer stays, and its link is cleared. |
| `:block` | The deletion is refused, unless it would delete the referrer anyway. |

## A catalog's methods
| Call | What it does | Fails with |
|-|-|-|
| `add_link<From, To>(name, rule)` | Declares a link, at any time. | |
| `require_link(link)` | Makes every `From` have the link, like NOT NULL. | `LinkError` |
| `insert(value, [link.to(id), …])` | Adds a record with its links, and returns its `Id`. | `Missing`, `LinkError` |
| `update(id, (edit value) => …)` | Edits a value in place. | `Missing` |
| `set_link(link, id, target)` | Points a link at a record. | `Missing` |
| `clear_link(link, id)` | Clears a link. | `Missing`, `LinkError` |
| `get(id)`, `has(id)`, `count<T>()`, `ids<T>()` | Read a table. | |
| `target(link, id)`, `referrers(link, id)` | Follow a link, forward or backward. | |
| `plan_delete(id)` | Returns a `Plan`, and changes nothing. | `Missing`, `Blocked` |
| `plan_delete_all([id.record, …])` | Plans one deletion of several records, from any tables. | `Missing`, `Blocked` |
| `apply(plan)` | Does what the plan lists. | `Stale` |
| `id_of<T>(record)` | Gives a type to a `RecordId` from a plan or a refusal. | |

A `Plan` has the lists `deleted` and `cleared`. A `Blocked` has the `blocker()`, and the `chain` of references that leads to it. Both print as text, as the other failures do.

A deletion takes time in proportion to the references that it reaches, plus its records times the number of declared links. It doesn't depend on the size of the tables. Building a million linked records and deleting them all takes one or two seconds, and about 500 MB.

## Undoing
To undo edits, keep `saved = copy shop`, and put it back with `shop = saved`. A plan that was made after any of the undone edits is then stale. An id that one of them returned is missing, like a deleted record's. A link that one of them declared can't be used again, and panics.

A test that has parameters gets generated answers from `Random`, which often repeat. If it puts copies back or has several catalogs, give it `with Random = FakeRandom.new()`.

## What's proved
All of these are for calls that return.

**Of every catalog's register of records and links:**
- No link points at a missing record, and no record lacks a required link.
- An insert is accepted exactly when its targets exist, no link is given twice and no required link is left out. The new record has just the links that it was given.
- A link can be required exactly when its rule isn't `:clear` and every record has it. Setting or clearing a link is accepted exactly when its records exist and no required link would be lost, and changes no other link.
- A plan deletes the records that were asked for and all that cascade from them, and nothing else. Planning always ends, whatever circles there are.
- A deletion is refused exactly when a record that was asked for is missing, or one that would survive has a blocking link to one that wouldn't. A `Blocked` has a real chain, from a record that was asked for to such a survivor.
- Applying a plan removes just the records and links that it lists, along with those records' own links. A survivor only loses links whose rule is `:clear`. No other edit removes a record.
- Each edit draws a random 63-bit stamp, and a plan is rejected unless the catalog has the stamp and the count of edits that it was made at. So a copy that was edited differently can accept it only if two draws were equal, and even then it does just what it lists. `Random` is trusted to draw evenly.
- A new record never gets the id of one that its catalog has deleted. It gets one from another catalog, or from an edit that was undone, only if the two edits' stamps agree in 32 bits, which is a chance of one in four billion. For a new link, all 63 bits have to agree.

**Of the public methods,** on a catalog of two tables, in proved.stet. Your tables run the same generic code, but these aren't proved again for them.
- After any edits, the tables hold a value for just the records in the register.
- `get` and `has` find every record that `target` or `referrers` returns, for any link that the catalog declared.
- `apply` removes the values that its plan lists, and leaves every other as it was.
- A valid `insert` is accepted, and stores its value with just the links that it was given. An `insert` or an `update` changes no other value, and an edit of links changes none. (These are proved for calls on the first table.)
- A plan is rejected if an edit has been accepted since it was made and not undone, and is accepted if it's applied at once. A refused edit changes no record or link of the register.

## What's only tested
- That the other typed methods pass on the right ids and links, and what `ids` and `id_of` return. Long random runs are compared with a plain model, and some of them put copies back or use other catalogs' ids.
- That a plan lists each cleared link once and the nearest records first, and that a refusal's chain is a shortest one.
- That `ids` and `referrers` list the oldest record first.
- The wording of previews and failures.
- How long a deletion takes. test/large.stet deletes a million records as a tree, as a circle and one by one.

## What's checked at run time
Each method that takes a link checks that it was declared in this catalog, and panics if not.

Each edit of a table checks that its `Holds` line calls `change` once, on the table that `table` returns, and panics if not. A line is still trusted to do nothing else.
