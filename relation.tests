fn record(number: u8) -> RecordId { RecordId(0, number % 8, 0) }

// Each record's referrers, in the order that a plan would meet them.
fn Relation.lists(self) -> List<List<RecordId>> {
  List.filled_by(8, number => @referrers_of(record(u8(number))))
}

test "cutting drops just what clearing does, and mending restores every list's order" (
  pairs: List<(u8, u8)>,
  numbers: List<u8>,
) {
  var before = Relation(LinkId(0, 0), 0, 0, :cascade)
  for (referrer, target) in pairs { before.set(record(referrer), record(target % 3)) }
  doomed = numbers.map(record)

  var cleared = copy before, relation = copy before, cuts = List<Cut>()
  cleared.unlink_all(doomed, false, edit cuts)
  relation.unlink_all(doomed, true, edit cuts)
  expect relation.targets.entries == cleared.targets.entries and relation.lists() == cleared.lists()

  for cut in reverse cuts { relation.mend(cut) }
  expect relation.targets.entries == before.targets.entries and relation.lists() == before.lists()
}
