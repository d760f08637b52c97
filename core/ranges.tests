import random

// The marks aren't in the order of their numbers, just as in a catalog.
const numbers: List<Int> = [0, 80, 30, 10, 60, 20, 70, 50, 40]

fn mark_of(number: Int) -> Mark { u32(numbers.find(number) else panic("no mark has it")) }

// Bit n of the mask stands for the numbers from 10n + 1 to 10n + 10.
fn ranges_of(mask: u8) -> Ranges {
  var bounds = List<Mark>()
  for bit in 0..=8 {
    if has_bit(mask, bit) != has_bit(mask, bit - 1) { bounds.push(mark_of(10 * bit)) }
  }

  Ranges { rope: Rope.of(bounds) }
}

fn has_bit(mask: u8, bit: Int) -> Bool { 0 <= bit < 8 and (mask >> bit) & 1 == 1 }

fn Ranges.with_overwrite(self, other: Ranges, values: [Int], is_included: Bool) -> Ranges {
  var changed = copy self
  changed.overwrite(other, values, is_included)
  changed
}

test "a union and a difference match those of bit sets, and are as short as they can be" {
  for a in 0..256 {
    for b in 0..256 {
      (left, right) = (ranges_of(u8(a)), ranges_of(u8(b)))
      expect left.union(right, numbers) == ranges_of(u8(a) | u8(b))
      expect left.with_overwrite(right, numbers, true) == ranges_of(u8(a) | u8(b))
      expect left.with_overwrite(right, numbers, false) == ranges_of(u8(a) & ~u8(b))
    }
  }
}

test "a range leaves out the number of its first bound, and includes that of its last" {
  ranges = ranges_of(0b1000_0110)
  expect ranges.list(numbers) == [Range { first: 11, last: 30 }, Range { first: 71, last: 80 }]
  for number in -1..=81 {
    expect ranges.has(numbers, number) == (11 <= number <= 30 or 71 <= number <= 80)
  }
}

// These lists are long enough to be cut into pieces, and to have several ranges spliced in at once.
test "a long list of ranges matches a list of flags as it's overwritten" (seed: u64) {
  var rng = random.new(seed)
  values = List.filled_by(6000, mark => mark)
  var is_covered = List.filled_by(values.size, mark => mark > 0 and rng.below(2) == 0)
  var ranges = ranges_where(is_covered)
  for _ in 0..6 {
    var is_changed = List.filled(values.size, false)
    for _ in 0..1 << rng.below(7) {
      first = 1 + rng.below(values.size - 1)
      for mark in first..min(first + (1 << rng.below(8)), values.size) { is_changed[mark] = true }
    }

    is_included = rng.below(2) == 0
    ranges.overwrite(ranges_where(is_changed), values, is_included)
    for mark in values {
      if is_changed[mark] { is_covered[mark] = is_included }
    }

    expect ranges.has_bounds_of(ranges_where(is_covered))
  }

  expect values.all(mark => ranges.has(values, mark) == is_covered[mark])
}

// Each mark is its own number here.
fn ranges_where(is_covered: [Bool]) -> Ranges {
  var bounds = List<Mark>()
  for mark, is_inside in is_covered {
    if is_inside != (is_covered.get(mark + 1) == true) { bounds.push(u32(mark)) }
  }

  Ranges { rope: Rope.of(bounds) }
}
