// Tables of values that can't be copied.

import tables { Catalog, Holds, Table }
import ./helpers { expect_panic, message_of, roll_back }
import ./shop { Customer }

unique type Voucher { cents: Int }

data Wallet {
  customers: Table<Customer> = Table.new("customers"),
  vouchers: Table<Voucher> = Table.new_unique("vouchers"),
}

Wallet is Holds<Customer> {
  fn table(self) -> read Table<Customer> { @customers }
  fn edit_table(edit self, change: fn(edit Table<Customer>)) { change(edit @customers) }
}

Wallet is Holds<Voucher> {
  fn table(self) -> read Table<Voucher> { @vouchers }
  fn edit_table(edit self, change: fn(edit Table<Voucher>)) { change(edit @vouchers) }
}

test "a value that can't be copied is updated outside a transaction, and comes back if deleted" {
  var wallet = Catalog.new(Wallet {})
  id = wallet.insert(Voucher { cents: 500 })
  wallet.update(id, (edit voucher) => voucher.cents += 1)
  roll_back(edit wallet, (edit tx) => {
    _ = tx.insert(Voucher { cents: 1 })
    tx.apply(tx.plan_delete(id))
  })

  wallet.update(id, (edit voucher) => voucher.cents += 1)
  expect wallet.ids<Voucher>() == [id] and wallet.get(id)?.cents == 502
}

test "updating a value that can't be copied panics inside a transaction" {
  is_new = each(false, true)
  expect_panic("a value that can't be copied can't be updated in a transaction", () => {
    var wallet = Catalog.new(Wallet {})
    older = wallet.insert(Voucher { cents: 500 })
    wallet.transaction((edit tx) => {
      id = if is_new { tx.insert(Voucher { cents: 1 }) } else { older }
      tx.update(id, (edit voucher) => voucher.cents += 1)
    })
  })
}

test "a refused insert stores nothing, uses no number and makes no plan stale" {
  var wallet = Catalog.new(Wallet {})
  owner = wallet.add_link<Voucher, Customer>("owner", :cascade)
  ann = wallet.insert(Customer { name: "Ann" })
  bob = wallet.insert(Customer { name: "Bob" })
  wallet.apply(wallet.plan_delete(ann))
  plan = wallet.plan_delete(bob)
  expect message_of(() => { _ = wallet.insert(Voucher { cents: 500 }, [owner.to(ann)]) })
    == "customers #1 doesn't exist"

  wallet.apply(plan)
  expect wallet.count<Voucher>() == 0
  expect wallet.insert(Voucher { cents: 1 }).record.number == 1
}
