fn Packed.list(self) -> List<Number> { List.filled_by(@size, index => @get(index)) }

test "numbers read back as they were given" (numbers: List<Number>) {
  expect Packed.of(numbers).list() == numbers
}

test "every width reads back from every offset in a word" {
  largest = Int.max_value() >> each(0..=63)
  numbers = List<Number>.filled_by(130, i => if i % 3 == 0 { largest } else { largest / (i + 1) })
  expect Packed.of(numbers).list() == numbers
}

test "small numbers survive beside wide ones" {
  numbers = List<Number>.filled_by(64, i => Int.max_value() >> (63 - i))
  expect Packed.of(numbers).list() == numbers
}

test "a number takes only the bits that the largest needs" {
  expect Packed.of(List<Number>.filled(6400, 31)).bits() == 6400 * 5 + 64
}
