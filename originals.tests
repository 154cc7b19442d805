type Action = put(u8, Int) | remove(u8) | step(Step)

fn record(number: u8) -> RecordId { RecordId(0, number % 4, 0) }

// Returns the value that it replaces.
fn put(edit values: ShrinkingMap<RecordId, Int>, key: RecordId, value: Int) -> Int? {
  replaced = copy values.get(key)
  values.set(key, value)
  replaced
}

test "a rollback restores what a whole copy would have" (actions: List<Action>) {
  var originals = Originals<Int>.new(), values = ShrinkingMap<RecordId, Int>.new()
  var copies = List<Map<RecordId, Int>>()
  for action in [Action.step(:begin), Action.step(:begin)].list() + actions {
    match action {
      :put(number, value) =>
        originals.offer(record(number), put(edit values, record(number), value))
      :remove(number) => originals.offer(record(number), values.swap_remove(record(number)))
      :step(:begin) => {
        originals.follow(:begin, edit values)
        copies.push(values.entries)
      }
      :step(end) => {
        began = copies.pop() else continue
        expected = if end == :commit { copy values.entries } else { began }
        originals.follow(end, edit values)
        expect values.entries == expected
      }
    }
  }

  for began in reverse copies {
    originals.follow(:roll_back, edit values)
    expect values.entries == began
  }
}

test "a record's value is kept once, however often it changes" {
  var originals = Originals<Int>.new(), values = ShrinkingMap<RecordId, Int>.new()
  originals.offer(record(1), put(edit values, record(1), 0))
  originals.follow(:begin, edit values)
  for value in 1..10 {
    originals.follow(:begin, edit values)
    originals.offer(record(1), put(edit values, record(1), value))
    expect not originals.needs(record(1))
    originals.follow(:commit, edit values)
  }

  expect originals.levels.size == 1 and originals.levels[0].values() == [0]
}
