// The marks aren't in the order of their numbers, just as in a catalog.
const numbers: List<Int> = [0, 80, 30, 10, 60, 20, 70, 50, 40]

fn mark_of(number: Int) -> Mark { u32(numbers.find(number) else panic("no mark has it")) }

// Bit n of the mask stands for the numbers from 10n + 1 to 10n + 10.
fn ranges_of(mask: u8) -> Ranges {
  var bounds = List<Mark>()
  for bit in 0..=8 {
    if has_bit(mask, bit) != has_bit(mask, bit - 1) { bounds.push(mark_of(10 * bit)) }
  }

  Ranges { bounds }
}

fn has_bit(mask: u8, bit: Int) -> Bool { 0 <= bit < 8 and (mask >> bit) & 1 == 1 }

test "a union and a difference match those of bit sets, and are as short as they can be" {
  for a in 0..256 {
    for b in 0..256 {
      (left, right) = (ranges_of(u8(a)), ranges_of(u8(b)))
      expect left.union(right, numbers) == ranges_of(u8(a) | u8(b))
      expect left.difference(right, numbers) == ranges_of(u8(a) & ~u8(b))
    }
  }
}

test "a range leaves out the number of its first bound, and includes that of its last" {
  ranges = ranges_of(0b1000_0110)
  expect ranges.list(numbers) == [Range { first: 11, last: 30 }, Range { first: 71, last: 80 }]
  for number in -1..=81 {
    expect ranges.has(numbers, number) == (11 <= number <= 30 or 71 <= number <= 80)
  }
}
