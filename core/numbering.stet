// Keeps marks in order, and gives each a number that's above those of the marks before it.
//
// The numbers between a mark and the one before it are that mark's *gap*. A new mark is put in a
// gap, so it changes no other number. If the gap has run out, the marks around it are spread out
// again, in the same order. This is the list labeling of Bender, Cole, Demaine, Farach-Colton and
// Zito, which renumbers O(log n) marks for each one that's added, amortized.

part proofs/numbering

// A mark stays the same when its number changes, so other modules store marks and not numbers.
pub type Mark = u32

// These two come before and after all the others, and are never renumbered.
pub const bottom: Mark = 0
pub const top: Mark = 1

// The numbers go up to two to this power. Only tests use fewer than the most.
pub type Bits = Int where 1 <= it <= 62

// The narrowest window of numbers that's spread out, which is also about the least gap that a
// renumbering leaves.
const narrowest_window = 1 << 12

// A new mark takes at least this many numbers, or else half of the gap. With none to spare, the
// first mark that went in its own gap would cause a renumbering.
const least_share = 1 << 8

// A window may hold this many times the marks of one that's half as wide. That has to be less than
// 2, so that spreading a window leaves its halves room to grow, and large enough that the widest
// window may hold 2^32 marks.
const crowding_growth = 1.6

type Neighbors { previous: Mark, next: Mark }

pub type Numbering {
  // Each mark's number. These are apart from the neighbors, since lookups read nothing else.
  pub readonly numbers: List<Int>,
  neighbors: List<Neighbors>,
  // The marks that were removed, to be used again.
  vacant: List<Mark> = [],
  // How many times a gap has run out.
  pub readonly renumberings: Int = 0,
}

pub fn Numbering.new(bits: Bits = 62) -> Numbering {
  claim result.is_valid()
  claim every mark: Mark { result.has(mark) == (mark == bottom or mark == top) }

  ends = Neighbors { previous: bottom, next: top }
  Numbering { numbers: [0, 1 << bits], neighbors: [ends, ends] }
}

pub fn Numbering.previous(self, mark: Mark) -> Mark { @neighbors[mark].previous }

pub fn Numbering.next(self, mark: Mark) -> Mark { @neighbors[mark].next }

// How many spare numbers there are just below a mark's own.
pub fn Numbering.gap(self, mark: Mark) -> Int { @numbers[mark] - @numbers[@previous(mark)] - 1 }

// Adds a mark just before `next`. The gap there is cut into `shares`, and the new mark gets one.
pub fn Numbering.insert_before(edit self, next: Mark, shares: Int) -> Mark {
  require next != bottom, shares >= 2

  claim result == (old self).next_free()

  // Nothing is renumbered unless the gap has run out.
  claim @renumberings == old @renumberings + if (old self).gap(next) == 0 { 1 } else { 0 }
  claim @renumberings == old @renumberings + Numbering.make_room.calls.size
  claim if @renumberings == old @renumberings { keeps_others(old @numbers, @numbers, result) }

  spec is_sound = (old self).is_valid() and (old self).has(next)
  claim if is_sound {
    (@renumberings != old @renumberings) == (old self).is_full_at(next)
  }

  // Either way, the marks stay in order.
  claim if is_sound {
    @is_valid() and @keeps_order_of(old self) and @is_just_before(result, next)
  }

  claim if is_sound {
    every mark: Mark { (old self).has(mark) == (@has(mark) and mark != result) }
  }

  previous = @previous(next)
  if @gap(next) == 0 { @make_room(next) }

  spec roomy = self
  mark = @vacant.pop() else { @new_mark() }
  @numbers[mark] = number_between(@numbers[previous], @numbers[next], shares)
  @neighbors[mark] = Neighbors { previous, next }
  @neighbors[previous].next = mark
  @neighbors[next].previous = mark
  prove if is_sound {
    roomy.is_valid() and roomy.is_just_before(previous, next) and not roomy.has(mark)
  }

  prove if is_sound {
    every other: Mark { @has(other) == (roomy.has(other) or other == mark) }
  }

  mark
}

// Removes a mark. Its number and its gap join the gap of the next one.
pub fn Numbering.remove(edit self, mark: Mark) {
  require mark != bottom, mark != top
  claim @numbers == old @numbers and @renumberings == old @renumberings
  claim if (old self).is_valid() and (old self).has(mark) { @is_valid() }
  claim every other: Mark { @has(other) == ((old self).has(other) and other != mark) }

  Neighbors { previous, next } = @neighbors[mark]
  @neighbors[previous].next = next
  @neighbors[next].previous = previous
  @vacant.push(mark)
}

pub fn Numbering.reset_renumberings(edit self) { @renumberings = 0 }

// Renumbers the marks around a gap. Claims about when that happens name this function.
fn Numbering.make_room(edit self, next: Mark) { @spread(@window_around(@previous(next))) }

fn Numbering.new_mark(edit self) -> Mark {
  mark = u32.of(@numbers.size) else panic("there are 2^32 marks")
  @numbers.push(0)
  @neighbors.push(Neighbors { previous: bottom, next: top })
  mark
}

fn number_between(low: Int, high: Int, shares: Int) -> Int {
  require 0 <= low, low < high - 1, shares >= 2
  claim low < result < high

  width = high - low
  low + max(width / shares, min(least_share, width / 2))
}

// The numbers from `start` up to `start + width`, which hold the `count` marks that follow
// `before`.
type Window { start: Int, width: Int, before: Mark, count: Int }

// Returns the narrowest aligned window around a mark that isn't crowded, or else the widest.
fn Numbering.window_around(self, mark: Mark) -> Window {
  spec is_sound = @is_valid() and @has(mark) and mark != top
  claim if is_sound { @fits(result) }

  var width = min(narrowest_window, @numbers[top]), most_marks = 1.0
  var before = mark, after = @next(mark), count = 0
  loop {
    invariant if is_sound { width > 0 and @has_between(before, after, count) }

    start = @numbers[mark] / width * width
    while before != bottom and @numbers[before] >= start {
      invariant if is_sound { @has_between(before, after, count) }

      proof if is_sound { positions_follow(self, @previous(before), before) }
      before = @previous(before)
      count += 1
    }

    while @numbers[after] < start + width {
      // If `top` were in the window, this would never end.
      invariant if is_sound {
        @has_between(before, after, count) or (after == top and @numbers[top] < start + width)
      }

      after = @next(after)
      count += 1
    }

    if F64(count) <= most_marks or width == @numbers[top] {
      return Window { start, width, before, count }
    }

    width *= 2
    most_marks *= crowding_growth
  }
}

// Spaces a window's marks evenly, with a gap at each end too.
fn Numbering.spread(edit self, window: Window) {
  require window.count < window.width

  spec is_sound = (old self).is_valid() and (old self).fits(window)
  claim if is_sound { @is_valid() and @keeps_order_of(old self) }
  claim identical(self, Numbering { ..old self, numbers: @numbers, renumberings: @renumberings })
  claim @numbers.size == old @numbers.size and @renumberings == old @renumberings + 1

  step = window.width / (window.count + 1)
  var mark = window.before
  for done in 0..window.count {
    invariant if is_sound {
      (old self).has(mark)
        and (old self).place_in(window, mark) == done
        and (old self).is_spread(@numbers, window, step, done)
    }

    proof if is_sound { spreads_next(old self, window, mark) }
    mark = @next(mark)
    @numbers[mark] = window.start + (done + 1) * step
  }

  proof if is_sound { spreading_keeps_order(old self, @numbers, window, step) }
  @renumberings += 1
}

// The claims above are written in terms of these.

// Whether a mark is in use.
pub spec fn Numbering.has(self, mark: Mark) -> Bool {
  mark < @numbers.size and not @vacant.has(mark)
}

pub spec fn Numbering.number(self, mark: Mark) -> Int { @numbers.get(mark) else 0 }

// The mark that the next insert uses.
pub spec fn Numbering.next_free(self) -> Int {
  mark = @vacant.last() else return @numbers.size
  mark
}

// The number just below a mark's own is taken.
pub spec fn Numbering.is_full_at(self, mark: Mark) -> Bool {
  any other: Mark { @has(other) and @number(other) == @number(mark) - 1 }
}

// The marks in use are linked in the order of their numbers, from `bottom` to `top`.
pub spec fn Numbering.is_valid(self) -> Bool {
  @neighbors.size == @numbers.size
    and @vacant.all_distinct(mark => mark)
    and (every mark in @vacant { top < mark < @numbers.size })
    and top < @numbers.size
    and @number(bottom) == 0
    and @neighbors[top].next == top
    and every mark: Mark {
      if @has(mark) {
        0 <= @number(mark) <= @number(top)
          and (mark == bottom or @is_just_before(@neighbors[mark].previous, mark))
          and (mark == top or @is_just_before(mark, @neighbors[mark].next))
      }
    }
}

// Two marks are each other's neighbors, and no other mark's number is from one's to the other's.
pub spec fn Numbering.is_just_before(self, mark: Mark, next: Mark) -> Bool {
  @has(mark)
    and @has(next)
    and mark < @neighbors.size
    and @neighbors[mark].next == next
    and next < @neighbors.size
    and @neighbors[next].previous == mark
    and @number(mark) < @number(next)
    and every other: Mark {
      if @has(other) and @number(mark) <= @number(other) <= @number(next) {
        other == mark or other == next
      }
    }
}

// The marks that were in use are in the order that they were in.
pub spec fn Numbering.keeps_order_of(self, earlier: Numbering) -> Bool {
  earlier.numbers.size <= @numbers.size and every a: Mark {
    every b: Mark {
      if earlier.has(a) and earlier.has(b) {
        (@number(a) < @number(b)) == (earlier.number(a) < earlier.number(b))
      }
    }
  }
}

// Every mark but this one has the number that it had before.
pub spec fn keeps_others(before: [Int], after: [Int], mark: Mark) -> Bool {
  before.size <= after.size
    and every other in 0..before.size { other == mark or after[other] == before[other] }
}
