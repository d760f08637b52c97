part of ranges

// `out` is the answer as far as the end of the other's first `pairs` ranges, which is as far as the
// first `done` of the base's bounds go.
spec fn is_written(
  base: Ranges,
  other: Ranges,
  numbers: [Int],
  is_included: Bool,
  out: [Mark],
  done: Int,
  pairs: Int,
) -> Bool {
  if pairs <= 0 { return out.size == 0 and done == 0 }
  if 2 * pairs > other.bounds().size or other.bounds()[2 * pairs - 1] >= numbers.size {
    return false
  }

  edge = numbers[other.bounds()[2 * pairs - 1]]
  out.size % 2 == done % 2
    and is_rising(out, numbers)
    and splits(out, numbers, edge + 1, out.size)
    and splits(base.bounds(), numbers, edge + 1, done)
    and every number: Int {
      number > edge or is_right_at(base, other, numbers, is_included, out, number)
    }
}

spec fn is_right_at(
  base: Ranges,
  other: Ranges,
  numbers: [Int],
  is_included: Bool,
  out: [Mark],
  number: Int,
) -> Bool {
  (rank(out, numbers, number) % 2 == 1)
    == if other.covers(numbers, number) { is_included } else { base.covers(numbers, number) }
}

// Only which bounds are below a number matters, so a renumbering doesn't change what's covered.
pub proof fn covers_alike(set: Ranges, numbers: [Int], number: Int, renumbered: [Int], other: Int) {
  require every bound in set.bounds() {
    bound < numbers.size
      and bound < renumbered.size
      and (numbers[bound] < number) == (renumbered[bound] < other)
  }

  claim set.covers(numbers, number) == set.covers(renumbered, other)
}

proof fn write_pair(
  base: Ranges,
  other: Ranges,
  numbers: [Int],
  is_included: Bool,
  earlier: [Mark],
  done: Int,
  pair: Int,
  start: Int,
  end: Int,
  out: [Mark],
) {
  require base.is_valid(numbers),
    other.is_valid(numbers),
    0 <= pair,
    2 * pair + 1 < other.bounds().size
  require 0 <= done <= start <= end <= base.bounds().size
  require is_written(base, other, numbers, is_included, earlier, done, pair)
  require splits(base.bounds(), numbers, numbers[other.bounds()[2 * pair]], start)
  require splits(base.bounds(), numbers, numbers[other.bounds()[2 * pair + 1]] + 1, end)
  require out
    == earlier
      + base.bounds()[done..start]
      + (if (start % 2 == 1) != is_included { [other.bounds()[2 * pair]] } else { [] })
      + (if (end % 2 == 1) != is_included { [other.bounds()[2 * pair + 1]] } else { [] })
  claim is_written(base, other, numbers, is_included, out, end, pair + 1)

  (after, last) = (other.bounds()[2 * pair], other.bounds()[2 * pair + 1])
  prove splits(
    earlier + base.bounds()[done..start],
    numbers,
    numbers[after],
    earlier.size + start - done,
  )
  prove is_rising(out, numbers)
  prove every number: Int {
    if number <= numbers[last] { is_right_at(base, other, numbers, is_included, out, number) }
  } by {
    rank_splits(earlier, numbers, number)

    // The number is in the part that was written earlier, or in the part that was just copied, or
    // in this pair's range.
    if pair > 0 and number <= numbers[other.bounds()[2 * pair - 1]] {
      prove rank(out, numbers, number) == rank(earlier, numbers, number)
    } else if number <= numbers[after] {
      prove rank(other.bounds(), numbers, number) == 2 * pair
      prove rank(base.bounds()[done..start], numbers, number)
          == rank(base.bounds(), numbers, number) - done by {
        rank_splits(base.bounds()[done..start], numbers, number)
      }
    } else {
      // The other set covers the number, so it takes the side that was asked for.
      prove rank(other.bounds(), numbers, number) == 2 * pair + 1
      prove rank(out, numbers, number)
        == out.size - if (end % 2 == 1) != is_included { 1 } else { 0 }
    }
  }
}

proof fn write_rest(
  base: Ranges,
  other: Ranges,
  numbers: [Int],
  is_included: Bool,
  earlier: [Mark],
  done: Int,
) {
  require base.is_valid(numbers), other.is_valid(numbers), 0 <= done <= base.bounds().size
  require is_written(base, other, numbers, is_included, earlier, done, other.bounds().size / 2)
  claim is_rising(earlier + base.bounds()[done..], numbers)
  claim (earlier + base.bounds()[done..]).size % 2 == 0
  claim every number: Int {
    is_right_at(base, other, numbers, is_included, earlier + base.bounds()[done..], number)
  } by {
    rank_splits(other.bounds(), numbers, number)
    rank_splits(base.bounds(), numbers, number)
    rank_splits(earlier + base.bounds()[done..], numbers, number)
    rank_splits(earlier, numbers, number)
  }
}

proof fn pairs_cover(set: Ranges, numbers: [Int], ranges: [Range]) {
  require set.is_valid(numbers), ranges.size == set.bounds().size / 2
  require every at, range in ranges {
    range.first == numbers[set.bounds()[2 * at]] + 1
      and range.last == numbers[set.bounds()[2 * at + 1]]
  }

  claim every number: Int {
    set.covers(numbers, number) == any range in ranges { range.first <= number <= range.last }
  } by {
    rank_splits(set.bounds(), numbers, number)
    at = rank(set.bounds(), numbers, number) / 2
    prove if set.covers(numbers, number) { ranges[at].first <= number <= ranges[at].last }
  }
}

// Overwriting in place.

// The other's first `pairs` ranges have been written over the earlier set.
spec fn Ranges.has_pairs_written(
  self,
  earlier: Ranges,
  other: Ranges,
  numbers: [Int],
  is_included: Bool,
  pairs: Int,
) -> Bool {
  @is_valid(numbers) and every number: Int {
    @covers(numbers, number)
      == if other.covers(numbers, number) and rank(other.bounds(), numbers, number) < 2 * pairs {
        is_included
      } else {
        earlier.covers(numbers, number)
      }
  }
}

// One range has been written over the earlier set.
spec fn Ranges.has_written(
  self,
  earlier: Ranges,
  after: Mark,
  last: Mark,
  numbers: [Int],
  is_included: Bool,
) -> Bool {
  after < numbers.size and last < numbers.size and @is_valid(numbers) and every number: Int {
    @covers(numbers, number)
      == if numbers[after] < number <= numbers[last] {
        is_included
      } else {
        earlier.covers(numbers, number)
      }
  }
}

proof fn splicing_writes(
  earlier: Ranges,
  now: Ranges,
  after: Mark,
  last: Mark,
  numbers: [Int],
  is_included: Bool,
  start: Int,
  end: Int,
) {
  bounds = earlier.bounds()
  ends = (if (start % 2 == 1) != is_included { [after] } else { [] })
    + (if (end % 2 == 1) != is_included { [last] } else { [] })

  require earlier.is_valid(numbers), after < numbers.size, last < numbers.size
  require numbers[after] < numbers[last], 0 <= start <= end <= bounds.size
  require start == rank(bounds, numbers, numbers[after])
  require end == rank(bounds, numbers, numbers[last] + 1)
  require now.bounds() == bounds[..start] + ends + bounds[end..]

  claim now.has_written(earlier, after, last, numbers, is_included)

  rank_splits(bounds, numbers, numbers[after])
  rank_splits(bounds, numbers, numbers[last] + 1)
  prove is_rising(now.bounds(), numbers)
  prove every number: Int {
    now.covers(numbers, number)
      == if numbers[after] < number <= numbers[last] {
        is_included
      } else {
        earlier.covers(numbers, number)
      }
  } by {
    below = rank(bounds, numbers, number)
    rank_splits(bounds, numbers, number)
    prove rank(bounds[..start], numbers, number) == min(below, start)
    prove rank(bounds[end..], numbers, number) == max(below - end, 0)
    prove rank(now.bounds(), numbers, number)
      == min(below, start) + rank(ends, numbers, number) + max(below - end, 0)
  }
}

proof fn writes_one_more(
  earlier: Ranges,
  before: Ranges,
  now: Ranges,
  other: Ranges,
  numbers: [Int],
  is_included: Bool,
  pair: Int,
) {
  bounds = other.bounds()

  require other.is_valid(numbers), 0 <= pair, 2 * pair + 1 < bounds.size
  require before.has_pairs_written(earlier, other, numbers, is_included, pair)
  require now.has_written(before, bounds[2 * pair], bounds[2 * pair + 1], numbers, is_included)

  claim now.has_pairs_written(earlier, other, numbers, is_included, pair + 1)

  prove every number: Int {
    (rank(bounds, numbers, number) == 2 * pair + 1)
      == (numbers[bounds[2 * pair]] < number <= numbers[bounds[2 * pair + 1]])
  }
}
