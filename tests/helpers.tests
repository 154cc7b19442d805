// Helpers that suit any catalog.

import runtime
import sim
import tables { Catalog, Id, Link, Plan, RecordId, Reference }
import tasks

// A failure of the user's own.
pub data GaveUp { reason: Text = "" }

// Runs the block to its end in a transaction, and then gives up.
pub fn roll_back<Tables: Owned, E>(
  edit catalog: Catalog<Tables>,
  block: fn(edit Catalog<Tables>) fails E,
) {
  var is_finished = false
  expect catalog.transaction((edit tx) => {
    block(edit tx)
    is_finished = true
    fail GaveUp {}
  }) fails GaveUp { .. }

  expect is_finished
}

pub fn expect_panic<E: Copy>(message: Str, call: concurrent fn() fails E) {
  sim.allow_panics(1)
  expect tasks.isolated(call) fails tasks.StopReport { .. }
  expect runtime.last_stop()?.message == message
}

pub fn expect_unknown_link<E: Copy>(call: concurrent fn() fails E) {
  expect_panic("the link was declared in another catalog, or was undone", call)
}

pub fn reference<From, To>(referrer: Id<From>, link: Link<From, To>, target: Id<To>) -> Reference {
  Reference { referrer: referrer.record, link: link.id, target: target.record }
}

pub fn deleted_by(plan: Plan) -> List<RecordId> { plan.deleted.map(deletion => deletion.record) }

pub fn message_of<E: Shown>(call: fn() fails E) -> Text {
  call() catch e { return "{e}" }
  panic("the call didn't fail")
}

pub fn numbers_of<T>(ids: [Id<T>]) -> List<Int> { ids.map(id => id.record.number) }
