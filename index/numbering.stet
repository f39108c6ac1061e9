// Callers' ids needn't be small or consecutive, so the index gives them numbers that are.

// The ids below this are looked up in a list, which is quicker than hashing them.
const listed_ids = 1 << 16

// A number for each id, which is 0 until it's changed.
pub type IdTable { listed: List<Int> = [], hashed: Map<u32, Int> = Map() }

pub fn IdTable.new() -> IdTable { IdTable {} }

pub inline fn IdTable.get(self, id: u32) -> Int {
  if id < @listed.size { @listed[id] } else { @hashed.get(id) else 0 }
}

// Adds to an id's number, and returns what it was before.
pub inline fn IdTable.add(edit self, id: u32, amount: Int) -> ignorable Int {
  if id >= @listed.size {
    if id >= listed_ids { return add_to(edit @hashed.get_or_insert(id, 0), amount) }
    @listed.grow_to(Int(id) + 1, 0)
  }

  add_to(edit @listed[id], amount)
}

inline fn add_to(edit number: Int, amount: Int) -> Int {
  number += amount
  number - amount
}

// Visits each id whose number isn't 0.
pub fn IdTable.each(self, visit: fn(u32, Int)) {
  for id, number in @listed {
    if number != 0 { visit(u32(id), number) }
  }

  for id, number in @hashed {
    if number != 0 { visit(id, number) }
  }
}

// The ids whose numbers aren't 0, in order.
pub fn IdTable.ids(self) -> List<u32> {
  var ids = List<u32>()
  @each((id, _) => ids.push(id))
  ids.sorted()
}

pub type Numbering { pub readonly ids: List<u32>, numbers_from_one: IdTable }

// Numbers some different ids from 0.
pub fn Numbering.new(take ids: List<u32>) -> Numbering {
  var numbers_from_one = IdTable.new()
  for number, id in ids { numbers_from_one.add(id, number + 1) }
  Numbering { ids, numbers_from_one }
}

pub inline fn Numbering.number_of(self, id: u32) -> u32? { u32.of(@numbers_from_one.get(id) - 1) }
