import random

// `indexes` gives the value in each slot.
data Built { shape: Shape, indexes: List<Int> }

fn build(values: [Int]) -> Built {
  (shape, indexes) = Shape.new(values, List.filled_by(values.size, index => index))
  Built { shape, indexes }
}

// The first minimum of a range is the first of its values to open.
fn Built.minimum(self, from: Int, to: Int) -> Int {
  outline = @shape.outline(from, to)
  piece = outline.pieces.first_where(piece => piece.from != piece.to) else panic("no brackets")
  outline.outer.last() else @indexes[piece.from.slot()]
}

// Tries every range that starts at `from`, against a running minimum.
fn expect_minimums_from(values: [Int], built: Built, from: Int) {
  var smallest = from
  for last in from..values.size {
    if values[last] < values[smallest] { smallest = last }
    expect built.minimum(from, last + 1) == smallest
  }
}

test "every range gives its first minimum" (values: List<Int>) {
  built = build(values)
  for from in 0..values.size { expect_minimums_from(values, built, from) }
}

type Pattern = level | rising | falling | ties | noise | wandering | cliffs | slides

fn sequence(pattern: Pattern, size: Size) -> List<Int> {
  var rng = random.new(7), values = List<Int>(), height = 0
  for i in 0..size {
    height += rng.between(-3, 3)
    values.push(match pattern {
      :level => 0
      :rising => i
      :falling => -i
      :ties => rng.below(3)
      :noise => rng.below(1_000_000)
      :wandering => height

      // These leave whole words, and groups of them, with only opens or only closes.
      :cliffs => i % 1300 + (i / 1300 % 3) * 100
      :slides => -(i % 1300) + (i / 1300 % 3) * 100
    })
  }

  values
}

test "ranges that cross words and groups of words give their first minimum" {
  values = sequence(each(Pattern.all), 6000)
  built = build(values)
  for from in 0..values.size by 433 { expect_minimums_from(values, built, from) }
}

test "an outline has the open of each value in its range, and of no other" {
  values = sequence(each(Pattern.all), 20_000)
  built = build(values)
  for from in 0..values.size by 4333 {
    for to in [from, from + 1, from + 700, (from + values.size) / 2, values.size] {
      outline = built.shape.outline(from, to)
      var indexes = copy outline.outer
      for piece in outline.pieces {
        indexes.extend(built.indexes[piece.from.slot()..piece.to.slot()])
      }

      expect indexes.sorted() == List.filled_by(to - from, i => from + i)
    }
  }
}

test "a skip ends at the close of the next smaller value" {
  values = sequence(each(Pattern.all), 20_000)
  built = build(values)
  var next_smaller = List.filled(values.size, values.size), unmatched = List<Int>()
  for index, value in values {
    while unmatched.last() is some(earlier) and values[earlier] > value {
      next_smaller[earlier] = index
      _ = unmatched.pop()
    }

    unmatched.push(index)
  }

  var cut = Cut { index: 0, bit: 0 }
  while cut.index < values.size {
    is_close = built.shape.opens_from(cut.bit) & 1 == 0
    if not is_close {
      end = built.shape.skip(cut)
      expect end.index == next_smaller[built.indexes[cut.slot()]] and end.depth() == cut.depth()
    }

    cut = Cut { index: cut.index + Int(is_close), bit: cut.bit + 1 }
  }
}

test "a shape that ends at or near the end of a word or a group of words" {
  values =
    sequence(each(Pattern.level, Pattern.falling), each(64, 512, 1024, 2048) + each(-1, 0, 1))
  built = build(values)
  for from in [0, 1, 62, values.size - 1] { expect_minimums_from(values, built, from) }
}

test "a shape takes under four bits for each value" {
  values = sequence(each(Pattern.all), 20_000)
  expect build(values).shape.bits() < 4 * values.size
}
