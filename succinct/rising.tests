import random

fn running_totals(steps: [Int]) -> List<Number> {
  var total = 0
  steps.map(step => {
    total += step
    Number(total)
  })
}

fn rising_of(numbers: [Number]) -> Rising { Rising.new(numbers.size, at => numbers[at]) }

fn expect_plain_search(numbers: [Number], rising: Rising, from: Size, to: Size, wanted: Int) {
  plain = from + numbers[from..to].count(number => number < wanted)
  expect rising.exactly(rising.near(from, to, wanted)) == plain
}

test "numbers read back, and are found" (steps: List<u32>) {
  numbers = running_totals(steps.map(step => Int(step)))
  rising = rising_of(numbers)
  for index, number in numbers {
    expect rising.get(index) == number
    expect_plain_search(numbers, rising, 0, numbers.size, number)
    expect_plain_search(numbers, rising, index, numbers.size, number + 1)
  }
}

test "a search across blocks keeps to its range, among ties and leaps" {
  var rng = random.new(5)
  (chance_to_rise, leap) = each((0.0, 1), (0.01, 1), (0.5, 3), (0.002, 1 << 40))
  numbers = running_totals(List.filled_by(3000, _ => Int(rng.chance(chance_to_rise)) * leap))
  rising = rising_of(numbers)
  for from in [0, 1, 63, 64, 65, 1000] {
    for to in [from, from + 1, 1024, 1025, 3000] {
      for _ in 0..20 {
        wanted = numbers[rng.below(numbers.size)] + rng.between(-1, 1)
        expect_plain_search(numbers, rising, from, to, wanted)
      }
    }
  }
}

test "numbers that rise slowly take few bits" {
  rising = rising_of(List<Number>.filled_by(6400, i => 1_000_000 + i / 16))
  expect rising.bits() - rising.signs.bits() == 6400 * 3 + 64
  expect rising.signs.bits() < 6400 / 16
}
