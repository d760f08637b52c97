// A set of numbers, kept as a sorted list of ranges.
//
// A range's ends are marks, whose numbers are looked up in the `numbers` that each call is given.
// A renumbering keeps the marks in order, so it doesn't have to touch any ranges.
import ./numbering { Mark }
import ./rising { count_below, is_rising, rank, rank_splits, splits }
import ./rope { Rope }

part proofs/ranges

// About how many ranges can be copied in the time that it takes to splice one in.
const ranges_copied_per_splice = 64

// The numbers from `first` to `last`, including both.
pub data Range { first: Int, last: Int }

// The bounds go in pairs. A range starts just above the number of one, and ends at that of the
// next. So a number is in the set if an odd count of the bounds are below it.
pub type Ranges { rope: Rope }

// Where a number is, among a set's ranges. If it's below one, this has the mark that the nearest
// starts just above.
pub type Location = inside | below_range(Mark) | above_all

// The part of a set that a stretch of numbers can fall in, for a search that narrows as it goes.
// The bounds before `low` are below all of those numbers, and those from `high` on are below none.
pub type Stretch { low: Size, high: Size }

// A stretch that's been cut at one of its numbers, and whether that number is in the set.
pub data Cut { below: Stretch, is_inside: Bool, above: Stretch }

pub fn Stretch.is_all_inside(self) -> Bool { @low == @high and is_inside(@low) }

pub fn Stretch.is_all_outside(self) -> Bool { @low == @high and not is_inside(@low) }

fn is_inside(bounds_below: Size) -> Bool { bounds_below % 2 == 1 }

pub fn Ranges.empty() -> Ranges {
  claim result.bounds().size == 0

  Ranges { rope: Rope.of([]) }
}

// The numbers that are above `after`'s, up to and including `last`'s.
pub fn Ranges.between(after: Mark, last: Mark) -> Ranges {
  claim result.bounds() == [after, last]

  Ranges { rope: Rope.of([after, last]) }
}

// How many ranges there are.
pub fn Ranges.count(self) -> Size {
  claim result == @bounds().size / 2

  @rope.size() / 2
}

// The bound that a range starts just above, and the one that it ends at.
pub fn Ranges.pair(self, at: Size) -> (Mark, Mark) {
  claim @bounds().get(2 * at) == result.0 and @bounds().get(2 * at + 1) == result.1

  (@rope.get(2 * at), @rope.get(2 * at + 1))
}

pub fn Ranges.has(self, numbers: [Int], number: Int) -> Bool {
  claim if @is_valid(numbers) { result == @covers(numbers, number) }

  is_inside(@bounds_below(numbers, number))
}

pub fn Ranges.locate(self, numbers: [Int], number: Int) -> Location {
  spec below = rank(@bounds(), numbers, number)
  claim if @is_valid(numbers) {
    match result {
      :inside => @covers(numbers, number)
      :below_range(after) => not @covers(numbers, number) and @bounds().get(below) == after
      :above_all => below == @bounds().size
    }
  }

  at = @bounds_below(numbers, number)
  if is_inside(at) { return :inside }
  if at < @rope.size() { :below_range(@rope.get(at)) } else { :above_all }
}

// The stretch of all numbers.
pub fn Ranges.whole(self) -> Stretch {
  claim result.low == 0 and result.high == @bounds().size

  Stretch { low: 0, high: @rope.size() }
}

pub fn Ranges.cut(self, stretch: Stretch, numbers: [Int], number: Int) -> Cut {
  claim if @is_valid(numbers) and @spans(stretch, numbers, number) {
    @is_cut(result, stretch, numbers, number)
  }

  Stretch { low, high } = stretch
  middle = @rope.search(low, high, numbers, number)
  Cut {
    below: Stretch { low, high: middle },
    is_inside: is_inside(middle),
    above: Stretch { low: middle, high },
  }
}

// Two ropes with the same marks may be cut in different places, so `==` can't tell this.
pub fn Ranges.has_bounds_of(self, other: Ranges) -> Bool {
  claim result == (@bounds() == other.bounds())

  @rope.size() == other.rope.size() and (@rope == other.rope or @rope.list() == other.rope.list())
}

pub fn Ranges.list(self, numbers: [Int]) -> List<Range> {
  claim if @is_valid(numbers) {
    every number: Int {
      @covers(numbers, number) == any range in result { range.first <= number <= range.last }
    }
  }

  claim if @is_valid(numbers) { are_apart(result) }
  claim result.size == @count()

  bounds = @rope.list()
  ranges = List.filled_by(bounds.size / 2, at => Range {
    first: numbers[bounds[2 * at]] + 1,
    last: numbers[bounds[2 * at + 1]],
  })

  proof if @is_valid(numbers) { pairs_cover(self, numbers, ranges) }
  ranges
}

pub fn Ranges.union(self, other: Ranges, numbers: [Int]) -> Ranges {
  claim result.is_overwritten(self, other, numbers, true)

  @overwritten(other, numbers, true)
}

// Puts all of the other's numbers in this set, or leaves all of them out. Its cost goes by how many
// ranges the other has, however many this has.
pub fn Ranges.overwrite(edit self, other: Ranges, numbers: [Int], is_included: Bool) {
  claim @is_overwritten(old self, other, numbers, is_included)

  if other.count() > 1 + @count() / ranges_copied_per_splice {
    self = @overwritten(other, numbers, is_included)
    return
  }

  spec are_valid = (old self).is_valid(numbers) and other.is_valid(numbers)
  for pair in 0..other.count() {
    invariant if are_valid {
      @has_pairs_written(old self, other, numbers, is_included, pair)
    }

    spec before = self
    (after, last) = other.pair(pair)
    @overwrite_one(after, last, numbers, is_included)
    proof if are_valid {
      writes_one_more(old self, before, self, other, numbers, is_included, pair)
    }
  }
}

inline fn Ranges.bounds_below(self, numbers: [Int], number: Int) -> Size {
  claim if @is_valid(numbers) { result == rank(@bounds(), numbers, number) }

  // Nearly all lists are in one piece, and this is the commonest call.
  if @rope.only_piece() is some(bounds) { return count_below(bounds, numbers, number) }
  @rope.search(0, @rope.size(), numbers, number)
}

fn Ranges.overwrite_one(edit self, after: Mark, last: Mark, numbers: [Int], is_included: Bool) {
  spec is_sound = (old self).is_valid(numbers) and is_rising([after, last], numbers)
  claim if is_sound { @has_written(old self, after, last, numbers, is_included) }
  claim every bound in @bounds() {
    (old self).bounds().has(bound) or bound == after or bound == last
  }

  start = @bounds_below(numbers, numbers[after])
  end = @bounds_below(numbers, numbers[last] + 1)

  @rope.splice(start, end, ends_needed([after, last], start, end, is_included))
  proof if is_sound {
    splicing_writes(old self, self, after, last, numbers, is_included, start, end)
  }
}

// Returns this set with some bounds replaced by others, which mustn't change their order. Where two
// then meet, a range is empty or touches the next, so both are dropped.
pub fn Ranges.with_stand_ins(self, stand_ins: Map<Mark, Mark>) -> Ranges {
  claim result.bounds() == stood_in(@bounds(), stand_ins)

  var bounds = List<Mark>()
  bounds.reserve(@rope.size())
  for bound in @rope.list() {
    stand_in = stand_ins.get(bound) else bound
    if bounds.last() == stand_in { _ = bounds.pop() } else { bounds.push(stand_in) }
  }

  Ranges { rope: Rope.of(bounds) }
}

// Returns this set with all of the other's numbers put in, or with all of them left out. The bounds
// between two of the other's ranges are copied without a look at their numbers.
fn Ranges.overwritten(self, other: Ranges, numbers: [Int], is_included: Bool) -> Ranges {
  claim result.is_overwritten(self, other, numbers, is_included)

  spec are_valid = @is_valid(numbers) and other.is_valid(numbers)
  own: [Mark] = @rope.only_piece() else @rope.list()
  others: [Mark] = other.rope.only_piece() else other.rope.list()
  var bounds = List<Mark>(), done = 0
  bounds.reserve(own.size + others.size)
  for pair in 0..others.size / 2 {
    invariant if are_valid {
      is_written(self, other, numbers, is_included, bounds, done, pair)
    }

    (after, last) = (others[2 * pair], others[2 * pair + 1])
    start = done + count_below(own[done..], numbers, numbers[after])
    end = start + count_below(own[start..], numbers, numbers[last] + 1)
    spec earlier = bounds
    bounds.extend(own[done..start])
    bounds.extend(ends_needed([after, last], start, end, is_included))
    prove if are_valid {
      is_written(self, other, numbers, is_included, bounds, end, pair + 1)
    } by {
      write_pair(self, other, numbers, is_included, earlier, done, pair, start, end, bounds)
    }

    done = end
  }

  proof if are_valid { write_rest(self, other, numbers, is_included, bounds, done) }
  bounds.extend(own[done..])
  Ranges { rope: Rope.of(bounds) }
}

// Which of a range's two ends become bounds, when it's written over the bounds from `start` up to
// `end`. An end is left out if the numbers just beyond it are on the range's own side.
fn ends_needed(ends: [Mark], start: Size, end: Size, is_included: Bool) -> [Mark] {
  require ends.size == 2
  claim result
    == (if (start % 2 == 1) != is_included { [ends[0]] } else { [] })
      + (if (end % 2 == 1) != is_included { [ends[1]] } else { [] })

  var needed = ends
  if is_inside(end) == is_included { needed = needed[..1] }
  if is_inside(start) == is_included { needed = needed[1..] }
  needed
}

// The claims above are written in terms of these.

pub spec fn Ranges.bounds(self) -> [Mark] {
  opaque
  @rope.marks()
}

// This is the earlier set with all of the other's numbers put in, or with all of them left out.
pub spec fn Ranges.is_overwritten(
  self,
  earlier: Ranges,
  other: Ranges,
  numbers: [Int],
  is_included: Bool,
) -> Bool {
  (every bound in @bounds() { earlier.bounds().has(bound) or other.bounds().has(bound) })
    and if earlier.is_valid(numbers) and other.is_valid(numbers) {
      @is_valid(numbers) and every number: Int {
        @covers(numbers, number)
          == if other.covers(numbers, number) {
            is_included
          } else {
            earlier.covers(numbers, number)
          }
      }
    }
}

// No range is empty, and none overlaps or touches the next, so the list is as short as it can be.
pub spec fn Ranges.is_valid(self, numbers: [Int]) -> Bool {
  @bounds().size % 2 == 0 and is_rising(@bounds(), numbers)
}

pub spec fn are_apart(ranges: [Range]) -> Bool {
  every at, range in ranges {
    range.first <= range.last and (at == 0 or ranges[at - 1].last + 1 < range.first)
  }
}

pub spec fn Ranges.covers(self, numbers: [Int], number: Int) -> Bool {
  rank(@bounds(), numbers, number) % 2 == 1
}

// A number can be one of a stretch's.
pub spec fn Ranges.spans(self, stretch: Stretch, numbers: [Int], number: Int) -> Bool {
  stretch.low <= rank(@bounds(), numbers, number) <= stretch.high
}

// Each of the stretch's numbers is in the part on its own side of the cut.
pub spec fn Ranges.is_cut(self, cut: Cut, stretch: Stretch, numbers: [Int], number: Int) -> Bool {
  cut.is_inside == @covers(numbers, number) and every other: Int {
    if @spans(stretch, numbers, other) {
      @spans(if other <= number { cut.below } else { cut.above }, numbers, other)
    }
  }
}

pub spec fn Ranges.covers_mark(self, numbers: [Int], mark: Mark) -> Bool {
  mark < numbers.size and @covers(numbers, numbers[mark])
}

pub spec fn stood_in(bounds: [Mark], stand_ins: Map<Mark, Mark>) -> [Mark] {
  last = bounds.last() else return []
  rest = stood_in(bounds[..bounds.size - 1], stand_ins)
  stand_in = stand_ins.get(last) else last
  if rest.last() == stand_in { rest[..rest.size - 1] } else { rest + [stand_in] }
}
