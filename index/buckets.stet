// Says where a counting sort puts each item. Only `count_up` is compiled, and the rest is for
// proofs.

// Turns each bucket's size into its start.
pub inline fn count_up(edit next: [Size], buckets: ProofOnly<Buckets>) {
  proved require every bucket, size in next { size == buckets.size_of(bucket) }
  claim every bucket, start in next { start == buckets.start(bucket) }

  var start = 0
  for bucket in 0..next.size {
    invariant start == buckets.start(bucket)

    start += replace(edit next[bucket], start)
  }
}

// The bucket of each item, and how many buckets there are.
pub spec data Buckets { of: List<Int>, count: Int }

pub spec fn Buckets.are_valid(self) -> Bool {
  0 <= @count and every bucket in @of { 0 <= bucket < @count }
}

// How many of the first few items are in a bucket.
pub spec fn Buckets.tally(self, items: Int, bucket: Int) -> Int {
  opaque

  claim result >= 0

  if 0 < items <= @of.size { @tally(items - 1, bucket) + Int(@of[items - 1] == bucket) } else { 0 }
}

// How many of the first few items are in the buckets before this one.
spec fn Buckets.before(self, items: Int, bucket: Int) -> Int {
  opaque

  decreases bucket
  claim result >= 0

  if bucket > 0 { @before(items, bucket - 1) + @tally(items, bucket - 1) } else { 0 }
}

pub spec fn Buckets.size_of(self, bucket: Int) -> Int { @tally(@of.size, bucket) }
pub spec fn Buckets.start(self, bucket: Int) -> Int { @before(@of.size, bucket) }

// Where an item goes.
pub spec fn Buckets.target(self, item: Int) -> Int {
  opaque

  if 0 <= item < @of.size { @start(@of[item]) + @tally(item, @of[item]) } else { 0 }
}

pub proof fn Buckets.start_next(self, bucket: Int) {
  require 0 <= bucket
  claim @start(0) == 0 and @start(bucket + 1) == @start(bucket) + @size_of(bucket)
}

pub proof fn Buckets.starts_rise(self, bucket: Int, later: Int) {
  require 0 <= bucket <= later
  claim @start(bucket) <= @start(later)

  if bucket < later { @starts_rise(bucket, later - 1) }
}

proof fn Buckets.before_next(self, item: Int, bucket: Int) {
  require @are_valid(), 0 <= item < @of.size, 0 <= bucket
  claim @before(item + 1, bucket) == @before(item, bucket) + Int(@of[item] < bucket)

  if bucket > 0 { @before_next(item, bucket - 1) }
}

proof fn Buckets.all_counted(self, items: Int) {
  require @are_valid(), 0 <= items <= @of.size
  claim @before(items, @count) == items

  if items > 0 {
    @all_counted(items - 1)
    @before_next(items - 1, @count)
  }
}

pub proof fn Buckets.bucket_is_within(self, bucket: Int) {
  require @are_valid(), 0 <= bucket < @count
  claim @start(bucket + 1) <= @of.size

  @all_counted(@of.size)
}

pub proof fn Buckets.target_is_in_bucket(self, item: Int) {
  require @are_valid(), 0 <= item < @of.size
  claim 0 <= @start(@of[item]) <= @target(item) < @start(@of[item] + 1) <= @of.size

  @bucket_is_within(@of[item])
}

// Items go in order of bucket, and otherwise keep the order that they had.
pub proof fn Buckets.targets_in_order(self, item: Int, later: Int) {
  require @are_valid(), 0 <= item < later < @of.size
  claim if @of[item] <= @of[later] {
    @target(item) < @target(later)
  } else {
    @target(item) > @target(later)
  }

  @target_is_in_bucket(item)
}

// The item that has some others before it in its bucket.
spec fn Buckets.nth(self, items: Int, bucket: Int, others: Int) -> Int {
  opaque

  require 0 <= items <= @of.size, 0 <= others < @tally(items, bucket)
  claim 0 <= result < items and @of[result] == bucket and @tally(result, bucket) == others

  proof unfold @tally(items, bucket)

  if others < @tally(items - 1, bucket) { @nth(items - 1, bucket, others) } else { items - 1 }
}

spec fn Buckets.source_before(self, bucket: Int, place: Int) -> Int {
  opaque

  require 0 <= bucket, 0 <= place < @start(bucket)
  claim 0 <= result < @of.size and @target(result) == place

  proof @start_next(max(bucket - 1, 0))

  if place < @start(bucket - 1) { return @source_before(bucket - 1, place) }
  item = @nth(@of.size, bucket - 1, place - @start(bucket - 1))
  proof unfold @target(item)
  item
}

// The item that goes to a place. Every place gets one.
pub spec fn Buckets.source(self, place: Int) -> Int {
  opaque

  require @are_valid(), 0 <= place < @of.size
  claim 0 <= result < @of.size and @target(result) == place

  proof @all_counted(@of.size)

  @source_before(@count, place)
}

// The next free place in an item's bucket is its target, and is no earlier item's.
pub proof fn Buckets.place_one(self, item: Int) {
  require @are_valid(), 0 <= item < @of.size
  claim @target(item) == @start(@of[item]) + @tally(item, @of[item]) and @target(item) < @of.size
  claim every earlier in 0..item { @target(earlier) != @target(item) }

  @target_is_in_bucket(item)
}

// The first few items are in their places, and `next` has each bucket's next free one.
pub spec fn Buckets.are_dealt<T: Exact>(
  self,
  items: [T],
  count: Int,
  out: [T],
  next: [Int],
) -> Bool {
  @are_valid()
    and items.size == @of.size
    and out.size == @of.size
    and next.size == @count
    and 0 <= count <= items.size
    and (every bucket, place in next { place == @start(bucket) + @tally(count, bucket) })
    and every item in 0..count {
      0 <= @target(item) < out.size and identical(out[@target(item)], items[item])
    }
}

pub proof fn Buckets.deal_one<T: Exact>(self, items: [T], item: Int, out: [T], next: [Int]) {
  require @are_dealt(items, item, out, next), item < items.size

  spec place = next[@of[item]]

  claim 0 <= place < out.size
    and @are_dealt(
      items,
      item + 1,
      out.with_item_at(place, items[item]),
      next.with_item_at(@of[item], place + 1),
    )

  @place_one(item)
}
