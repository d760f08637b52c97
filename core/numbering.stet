// Keeps marks in order, and gives each a number that's above those of the marks before it.
//
// The numbers between a mark and the one before it are that mark's *gap*. A new mark is put in a
// gap, so it changes no other number. If the gap has run out, the marks around it are spread out
// again, in the same order. This is the list labeling of Bender, Cole, Demaine, Farach-Colton and
// Zito, which renumbers O(log n) marks for each one that's added, amortized.

// A mark stays the same when its number changes, so other modules store marks and not numbers.
pub type Mark = u32

// These two come before and after all the others, and are never renumbered.
pub const bottom: Mark = 0
pub const top: Mark = 1

// The numbers go up to two to this power. Only tests use fewer than the most.
pub type Bits = Int where 1 <= it <= 62

// The narrowest window of numbers that's spread out, which is also about the least gap that a
// renumbering leaves.
const narrowest_window = 1 << 12

// A window may hold this many times the marks of one that's half as wide. That has to be less than
// 2, so that spreading a window leaves its halves room to grow, and large enough that the widest
// window may hold 2^32 marks.
const crowding_growth = 1.6

type Neighbors { previous: Mark, next: Mark }

pub type Numbering {
  // Each mark's number. These are apart from the neighbors, since lookups read nothing else.
  pub readonly numbers: List<Int>,
  neighbors: List<Neighbors>,
  // The marks that were removed, to be used again.
  vacant: List<Mark> = [],
  // How many times a gap has run out.
  pub readonly renumberings: Int = 0,
}

pub fn Numbering.new(bits: Bits = 62) -> Numbering {
  ends = Neighbors { previous: bottom, next: top }
  Numbering { numbers: [0, 1 << bits], neighbors: [ends, ends] }
}

pub fn Numbering.previous(self, mark: Mark) -> Mark { @neighbors[mark].previous }

pub fn Numbering.next(self, mark: Mark) -> Mark { @neighbors[mark].next }

// How many spare numbers there are just below a mark's own.
pub fn Numbering.gap(self, mark: Mark) -> Int { @numbers[mark] - @numbers[@previous(mark)] - 1 }

// Adds a mark just before `next`. The gap there is cut into `shares`, and the new mark gets one.
pub fn Numbering.insert_before(edit self, next: Mark, shares: Int) -> Mark {
  require next != bottom, shares >= 2

  // Nothing is renumbered unless the gap has run out.
  claim @renumberings == old @renumberings + if (old self).gap(next) == 0 { 1 } else { 0 }
  claim if @renumberings == old @renumberings { keeps_others(old @numbers, @numbers, result) }

  previous = @previous(next)
  if @gap(next) == 0 { @spread(@window_around(previous)) }

  mark = @vacant.pop() else { @new_mark() }
  @numbers[mark] = number_between(@numbers[previous], @numbers[next], shares)
  @neighbors[mark] = Neighbors { previous, next }
  @neighbors[previous].next = mark
  @neighbors[next].previous = mark
  mark
}

// Removes a mark. Its number and its gap join the gap of the next one.
pub fn Numbering.remove(edit self, mark: Mark) {
  require mark != bottom, mark != top
  claim @numbers == old @numbers

  Neighbors { previous, next } = @neighbors[mark]
  @neighbors[previous].next = next
  @neighbors[next].previous = previous
  @vacant.push(mark)
}

fn Numbering.new_mark(edit self) -> Mark {
  mark = u32.of(@numbers.size) else panic("there are 2^32 marks")
  @numbers.push(0)
  @neighbors.push(Neighbors { previous: bottom, next: top })
  mark
}

fn number_between(low: Int, high: Int, shares: Int) -> Int {
  require 0 <= low, low < high - 1, shares >= 2
  claim low < result < high

  low + max((high - low) / shares, 1)
}

// The numbers from `start` up to `start + width`, which hold the `count` marks that follow
// `before`.
type Window { start: Int, width: Int, before: Mark, count: Int }

// Returns the narrowest aligned window around a mark that isn't crowded, or else the widest.
fn Numbering.window_around(self, mark: Mark) -> Window {
  var width = min(narrowest_window, @numbers[top]), most_marks = 1.0
  var before = mark, after = @next(mark), count = 0
  loop {
    start = @numbers[mark] / width * width
    while before != bottom and @numbers[before] >= start {
      before = @previous(before)
      count += 1
    }

    while @numbers[after] < start + width {
      after = @next(after)
      count += 1
    }

    if F64(count) <= most_marks or width == @numbers[top] {
      return Window { start, width, before, count }
    }

    width *= 2
    most_marks *= crowding_growth
  }
}

// Spaces a window's marks evenly, with a gap at each end too.
fn Numbering.spread(edit self, window: Window) {
  step = window.width / (window.count + 1)
  var mark = window.before
  for position in 1..=window.count {
    mark = @next(mark)
    @numbers[mark] = window.start + position * step
  }

  @renumberings += 1
}

// Every mark but this one has the number that it had before.
pub spec fn keeps_others(before: [Int], after: [Int], mark: Mark) -> Bool {
  before.size <= after.size
    and every other in 0..before.size { other == mark or after[other] == before[other] }
}
