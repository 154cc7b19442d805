type Action = put(u8, Int) | remove(u8) | step(Step)

fn record(number: u8) -> RecordId { RecordId(0, number % 4, 0) }

test "a rollback restores what a whole copy would have" (actions: List<Action>) {
  var originals = Originals<Int>.new(), values = Map<RecordId, Int>()
  var copies = List<Map<RecordId, Int>>()
  for action in [Action.step(:begin), Action.step(:begin)].list() + actions {
    match action {
      :put(number, value) => originals.offer(record(number), values.put(record(number), value))
      :remove(number) => originals.offer(record(number), values.swap_remove(record(number)))
      :step(:begin) => {
        originals.follow(:begin, edit values)
        copies.push(values)
      }
      :step(end) => {
        began = copies.pop() else continue
        expected = if end == :commit { copy values } else { began }
        originals.follow(end, edit values)
        expect values == expected
      }
    }
  }

  for began in reverse copies {
    originals.follow(:roll_back, edit values)
    expect values == began
  }
}

test "a record's value is kept once, however often it changes" {
  var originals = Originals<Int>.new(), values = Map<RecordId, Int>()
  originals.offer(record(1), values.put(record(1), 0))
  originals.follow(:begin, edit values)
  for value in 1..10 {
    originals.follow(:begin, edit values)
    originals.offer(record(1), values.put(record(1), value))
    expect not originals.needs(record(1))
    originals.follow(:commit, edit values)
  }

  expect originals.levels.size == 1 and originals.levels[0].values() == [0]
}
