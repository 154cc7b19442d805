import runtime
import sim
import tasks

pub fn expect_panic<E: Copy>(message: Str, call: concurrent fn() fails E) {
  sim.allow_panics(1)
  expect tasks.isolated(call) fails tasks.StopReport { .. }
  expect runtime.last_stop()?.message == message
}
