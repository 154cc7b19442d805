import sim

// Shrinking too eagerly would make a run of inserts and deletions take quadratic time.
test "a size that goes up and down by a little never rebuilds a map or a set" {
  var map = ShrinkingMap<Int, Int>.new(), set = ShrinkingSet<Int>.new()
  for key in 0..300 {
    map.set(key, 0)
    set.add(key)
  }

  for key in reverse 0..300 {
    map.swap_remove(key)
    set.swap_remove(key)

    // That may have shrunk them, and then the first insert needs room.
    go_up_and_down(edit map, edit set, key)
    expect sim.bytes_allocated(() => go_up_and_down(edit map, edit set, key)) == 0
  }
}

fn go_up_and_down(edit map: ShrinkingMap<Int, Int>, edit set: ShrinkingSet<Int>, key: Int) {
  map.set(key, 0)
  set.add(key)
  map.swap_remove(key)
  set.swap_remove(key)
}
