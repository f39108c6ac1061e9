// Callers' ids needn't be small or consecutive, so the index gives them numbers that are.

// The ids below this are looked up in a list, which is quicker than hashing them.
const listed_ids = 1 << 16

// A number for each id, which is 0 until it's changed.
pub type IdTable { listed: List<Int> = [], hashed: Map<u32, Int> = Map() }
  claim @listed.size <= listed_ids and every id, _ in @hashed { id >= listed_ids }

pub fn IdTable.new() -> IdTable { IdTable {} }

pub inline fn IdTable.get(self, id: u32) -> Int {
  if id < @listed.size { @listed[id] } else { @hashed.get(id) else 0 }
}

// Adds to an id's number, and returns what it was before.
pub inline fn IdTable.add(edit self, id: u32, amount: Int) -> ignorable Int {
  claim every other: u32 {
    @get(other) == (old self).get(other) + if other == id { amount } else { 0 }
  }

  if id >= @listed.size {
    if id >= listed_ids { return add_to(edit @hashed.get_or_insert(id, 0), amount) }
    @listed.grow_to(Int(id) + 1, 0)
  }

  add_to(edit @listed[id], amount)
}

inline fn add_to(edit number: Int, amount: Int) -> Int {
  number += amount
  number - amount
}

pub data Item { id: u32, number: Int }

// Each id whose number isn't 0.
pub fn IdTable.items(self) -> List<Item> {
  claim every item in result { item.number != 0 and item.number == @get(item.id) }
  claim every id: u32 {
    @get(id) == 0 or any item in result { item.id == id }
  }

  var items = List<Item>()
  for id, number in @listed {
    if number != 0 { items.push(Item { id: u32(id), number }) }
  }

  for id, number in @hashed {
    invariant every done: u32 {
      _rest.has(done) or @get(done) == 0 or any item in items { item.id == done }
    }

    if number != 0 { items.push(Item { id, number }) }
  }

  items
}

// The ids whose numbers aren't 0, in order.
pub fn IdTable.ids(self) -> List<u32> {
  claim are_rising(result) and every id: u32 { result.has(id) == (@get(id) != 0) }

  var ids = @items().map(item => item.id)
  ids.sort()
  ids.dedup()
  ids
}

pub spec fn are_rising(ids: [u32]) -> Bool {
  every later, id in ids {
    every earlier in 0..later { ids[earlier] < id }
  }
}

pub spec fn are_different(ids: [u32]) -> Bool {
  every later, id in ids {
    every earlier in 0..later { ids[earlier] != id }
  }
}

pub type Numbering { pub readonly ids: List<u32>, numbers_from_one: IdTable }
  claim every number, id in @ids { @numbers_from_one.get(id) == number + 1 }
  claim every id: u32 { @numbers_from_one.get(id) == 0 or @ids.has(id) }
  claim @ids.size <= 1 << 32

// An id's number, or -1 if it has none.
pub spec fn Numbering.number(self, id: u32) -> Int {
  opaque

  claim -1 <= result < @ids.size and (result >= 0) == @ids.has(id)
  claim result < 0 or @ids[result] == id

  @numbers_from_one.get(id) - 1
}

pub proof fn Numbering.reads_back(self, number: Int) {
  require 0 <= number < @ids.size
  claim @number(@ids[number]) == number
}

// Numbers some different ids from 0.
pub fn Numbering.new(take ids: List<u32>) -> Numbering {
  proved require are_different(ids)
  claim result.ids == ids

  proof pigeonhole_in_range(ids, id => Int(id), 0, 1 << 32)
  var numbers_from_one = IdTable.new()
  for number, id in ids {
    invariant every other: u32 { numbers_from_one.get(other) == 0 or ids[..number].has(other) }

    numbers_from_one.add(id, number + 1)
  }

  Numbering { ids, numbers_from_one }
}

pub inline fn Numbering.number_of(self, id: u32) -> u32? {
  claim if result is some(number) { number == @number(id) } else { @number(id) < 0 }

  u32.of(@numbers_from_one.get(id) - 1)
}
