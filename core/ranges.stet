// A set of numbers, kept as a sorted list of ranges.
//
// A range's ends are marks, whose numbers are looked up in the `numbers` that each call is given.
// A renumbering keeps the marks in order, so it doesn't have to touch any ranges.
import ./numbering { Mark }
import ./rope { is_rising, rank }

part proofs/ranges

// The numbers from `first` to `last`, including both.
pub data Range { first: Int, last: Int }

// The bounds go in pairs. A range starts just above the number of one, and ends at that of the
// next. So a number is in the set if an odd count of the bounds are below it.
pub type Ranges { pub readonly bounds: List<Mark> }

pub fn Ranges.empty() -> Ranges { Ranges { bounds: [] } }

// The numbers that are above `after`'s, up to and including `last`'s.
pub fn Ranges.between(after: Mark, last: Mark) -> Ranges { Ranges { bounds: [after, last] } }

pub fn Ranges.has(self, numbers: [Int], number: Int) -> Bool {
  claim if @is_valid(numbers) { result == @covers(numbers, number) }

  count_below(@bounds, numbers, number) % 2 == 1
}

pub fn Ranges.list(self, numbers: [Int]) -> List<Range> {
  claim if @is_valid(numbers) {
    every number: Int {
      @covers(numbers, number) == any range in result { range.first <= number <= range.last }
    }
  }

  claim if @is_valid(numbers) { are_apart(result) }

  ranges = List.filled_by(@bounds.size / 2, at => Range {
    first: numbers[@bounds[2 * at]] + 1,
    last: numbers[@bounds[2 * at + 1]],
  })

  proof if @is_valid(numbers) { pairs_cover(self, numbers, ranges) }
  ranges
}

pub fn Ranges.union(self, other: Ranges, numbers: [Int]) -> Ranges {
  claim if @is_valid(numbers) and other.is_valid(numbers) {
    result.is_valid(numbers) and every number: Int {
      result.covers(numbers, number) == (@covers(numbers, number) or other.covers(numbers, number))
    }
  }

  claim every bound in result.bounds { @bounds.has(bound) or other.bounds.has(bound) }

  @overwritten(other, numbers, true)
}

pub fn Ranges.difference(self, other: Ranges, numbers: [Int]) -> Ranges {
  claim if @is_valid(numbers) and other.is_valid(numbers) {
    result.is_valid(numbers) and every number: Int {
      result.covers(numbers, number)
        == (@covers(numbers, number) and not other.covers(numbers, number))
    }
  }

  claim every bound in result.bounds { @bounds.has(bound) or other.bounds.has(bound) }

  @overwritten(other, numbers, false)
}

// Returns this set with some bounds replaced by others, which mustn't change their order. Where two
// then meet, a range is empty or touches the next, so both are dropped.
pub fn Ranges.with_stand_ins(self, stand_ins: Map<Mark, Mark>) -> Ranges {
  claim result.bounds == stood_in(@bounds, stand_ins)

  var bounds = List<Mark>()
  for bound in @bounds {
    stand_in = stand_ins.get(bound) else bound
    if bounds.last() == stand_in { _ = bounds.pop() } else { bounds.push(stand_in) }
  }

  Ranges { bounds }
}

// Returns this set with all of the other's numbers put in, or with all of them left out. The bounds
// between two of the other's ranges are copied without a look at their numbers.
fn Ranges.overwritten(self, other: Ranges, numbers: [Int], is_included: Bool) -> Ranges {
  claim if @is_valid(numbers) and other.is_valid(numbers) {
    result.is_valid(numbers) and every number: Int {
      result.covers(numbers, number)
        == if other.covers(numbers, number) { is_included } else { @covers(numbers, number) }
    }
  }

  claim every bound in result.bounds { @bounds.has(bound) or other.bounds.has(bound) }

  spec are_valid = @is_valid(numbers) and other.is_valid(numbers)
  var bounds = List<Mark>(), done = 0
  bounds.reserve(@bounds.size + other.bounds.size)
  for pair in 0..other.bounds.size / 2 {
    invariant if are_valid {
      is_written(self, other, numbers, is_included, bounds, done, pair)
    }

    (after, last) = (other.bounds[2 * pair], other.bounds[2 * pair + 1])
    start = done + count_below(@bounds[done..], numbers, numbers[after])
    end = start + count_below(@bounds[start..], numbers, numbers[last] + 1)
    spec earlier = bounds
    bounds.extend(@bounds[done..start])

    // An end of the range is only a bound if the numbers just outside it are on the other side.
    if (start % 2 == 1) != is_included { bounds.push(after) }
    if (end % 2 == 1) != is_included { bounds.push(last) }
    prove if are_valid {
      is_written(self, other, numbers, is_included, bounds, end, pair + 1)
    } by {
      write_pair(self, other, numbers, is_included, earlier, done, pair, start, end, bounds)
    }

    done = end
  }

  proof if are_valid { write_rest(self, other, numbers, is_included, bounds, done) }
  bounds.extend(@bounds[done..])
  Ranges { bounds }
}

// How many of some sorted marks have a number below this one.
pub fn count_below(marks: [Mark], numbers: [Int], number: Int) -> Size {
  claim result <= marks.size
  claim if is_rising(marks, numbers) {
    splits(marks, numbers, number, result) and result == rank(marks, numbers, number)
  }

  marks.partition_point(mark => numbers[mark] < number)
}

// No range is empty, and none overlaps or touches the next, so the list is as short as it can be.
pub spec fn Ranges.is_valid(self, numbers: [Int]) -> Bool {
  @bounds.size % 2 == 0 and is_rising(@bounds, numbers)
}

pub spec fn are_apart(ranges: [Range]) -> Bool {
  every at, range in ranges {
    range.first <= range.last and (at == 0 or ranges[at - 1].last + 1 < range.first)
  }
}

pub spec fn Ranges.covers(self, numbers: [Int], number: Int) -> Bool {
  rank(@bounds, numbers, number) % 2 == 1
}

// The first `count` marks are below the number, and the rest aren't.
pub spec fn splits(marks: [Mark], numbers: [Int], number: Int, count: Int) -> Bool {
  0 <= count <= marks.size and every i in 0..marks.size {
    marks[i] < numbers.size and (i < count) == (numbers[marks[i]] < number)
  }
}

pub spec fn Ranges.covers_mark(self, numbers: [Int], mark: Mark) -> Bool {
  mark < numbers.size and @covers(numbers, numbers[mark])
}

pub spec fn stood_in(bounds: [Mark], stand_ins: Map<Mark, Mark>) -> [Mark] {
  last = bounds.last() else return []
  rest = stood_in(bounds[..bounds.size - 1], stand_ins)
  stand_in = stand_ins.get(last) else last
  if rest.last() == stand_in { rest[..rest.size - 1] } else { rest + [stand_in] }
}
