import random

// The cut before each value, and the one after the last.
data Built { shape: Shape, cuts: List<Cut> }

fn build(values: [Int]) -> Built {
  var builder = Builder.new(), cuts: List<Cut> = [builder.end]
  for value in values {
    builder.push(value)
    cuts.push(builder.end)
  }

  Built { shape: builder.finish(), cuts }
}

// Tries every range that starts at `from`, against a running minimum.
fn expect_minimums_from(values: [Int], built: Built, from: Int) {
  var smallest = from
  for last in from..values.size {
    if values[last] < values[smallest] { smallest = last }
    found = built.shape.minimum(built.cuts[from], built.cuts[last + 1])
    expect found.index == smallest
    expect found.next() == built.cuts[smallest + 1]
  }
}

test "every range gives its first minimum" (values: List<Int>) {
  built = build(values)
  for from in 0..values.size { expect_minimums_from(values, built, from) }
}

type Pattern = level | rising | falling | ties | noise | wandering | cliffs

fn sequence(pattern: Pattern, size: Size) -> List<Int> {
  var rng = random.new(7), values = List<Int>(), height = 0
  for i in 0..size {
    height += rng.between(-3, 3)
    values.push(match pattern {
      :level => 0
      :rising => i
      :falling => -i
      :ties => rng.below(3)
      :noise => rng.below(1_000_000)
      :wandering => height

      // Each drop pops enough to leave whole words and blocks without a push.
      :cliffs => i % 1300 + (i / 1300 % 3) * 100
    })
  }

  values
}

test "ranges that cross words and blocks give their first minimum" {
  values = sequence(each(Pattern.all), 6000)
  built = build(values)
  for from in 0..values.size by 433 { expect_minimums_from(values, built, from) }
}

test "the cut that a query returns can end the next range" {
  values = sequence(each(Pattern.all), 3000)
  built = build(values)
  for from in 0..values.size by 37 {
    middle = built.shape.minimum(built.cuts[from], built.cuts[values.size])
    if middle.index > from {
      left = built.shape.minimum(built.cuts[from], middle)
      expect values[from..middle.index].find_min_by(value => value) == left.index - from
    }
  }
}

test "a shape that ends at or near the end of a word or a block" {
  values = sequence(:level, each(64, 512, 1024, 2048) + each(-1, 0, 1))
  built = build(values)
  for from in [0, 1, 62, values.size - 1] { expect_minimums_from(values, built, from) }
}

test "a shape takes under four bits for each value" {
  values = sequence(each(Pattern.all), 20_000)
  expect build(values).shape.bits() < 4 * values.size
}
