// These are on both sides of the largest id that's listed.
const some_ids: [u32; 6] = [0, 7, 65_535, 65_536, 65_537, 0xffff_ffff]

type Choice = Int where 0 <= it < 6

test "a table adds up like a Map" (steps: List<(Choice, i8)>) {
  var totals = IdTable.new(), plain = Map<u32, Int>()
  for (choice, amount) in steps {
    id = some_ids[choice]
    expect totals.add(id, amount) == (plain.get(id) else 0)
    plain.get_or_insert(id, 0) += amount
  }

  for id in some_ids { expect totals.get(id) == (plain.get(id) else 0) }
  expect totals.ids() == some_ids.filter(id => (plain.get(id) else 0) != 0)
}

test "ids are numbered in their own order, and others have no number" {
  var counts = IdTable.new()
  for id in [u32(0xffff_ffff), 7, 70_000, 7, 0] { counts.add(id, 1) }
  numbering = Numbering.new(counts.ids())
  expect numbering.ids == [0, 7, 70_000, 0xffff_ffff]
  for number, id in numbering.ids { expect numbering.number_of(id) == u32(number) }
  for id in [u32(1), 8, 70_001] { expect numbering.number_of(id) is none }
}
