part of numbering

// How many marks come before this one.
spec fn Numbering.position(self, mark: Mark) -> Int {
  opaque
  range_list(0, @numbers.size).count(other => @is_before(other, mark))
}

spec fn Numbering.is_before(self, other: Int, mark: Mark) -> Bool {
  0 <= other <= u32.max_value() and @has(u32(other)) and @number(u32(other)) < @number(mark)
}

spec fn Numbering.has_between(self, before: Mark, after: Mark, count: Int) -> Bool {
  @has(before) and @has(after) and count >= 0 and @position(after) == @position(before) + count + 1
}

// A window's first mark is in place 1, and its last is in place `count`.
spec fn Numbering.place_in(self, window: Window, mark: Mark) -> Int {
  @position(mark) - @position(window.before)
}

// The marks on either side of a window leave all of its numbers to those in it.
spec fn Numbering.fits(self, window: Window) -> Bool {
  @number(window.before) <= window.start and any after: Mark {
    @has_between(window.before, after, window.count)
      and window.start + window.width <= @number(after)
  }
}

// In `numbers`, the first `done` of a window's marks are `step` apart, and no other has moved.
spec fn Numbering.is_spread(self, numbers: [Int], window: Window, step: Int, done: Int) -> Bool {
  numbers.size == @numbers.size and every mark: Mark {
    if @has(mark) {
      place = @place_in(window, mark)
      numbers[mark] == if 1 <= place <= done { window.start + place * step } else { @number(mark) }
    }
  }
}

pub proof fn numbers_differ(numbering: Numbering) {
  require numbering.is_valid()
  claim every a: Mark {
    every b: Mark {
      if numbering.has(a) and numbering.has(b) and numbering.number(a) == numbering.number(b) {
        a == b
      }
    }
  }
}

proof fn positions_follow(numbering: Numbering, mark: Mark, next: Mark) {
  require numbering.is_just_before(mark, next)
  claim numbering.position(next) == numbering.position(mark) + 1

  count_differs_at(
    range_list(0, numbering.numbers.size),
    mark,
    other => numbering.is_before(other, mark),
    other => numbering.is_before(other, next),
  )
}

proof fn position_rises(numbering: Numbering, a: Mark, b: Mark) {
  require numbering.has(a), numbering.number(a) < numbering.number(b)
  claim numbering.position(a) < numbering.position(b)

  count_grows(
    numbering.numbers.size,
    a,
    other => numbering.is_before(other, a),
    other => numbering.is_before(other, b),
  )
}

// A test that passes all that another does, and one more, has a greater count.
pub proof fn count_grows(size: Int, extra: Int, fewer: fn(Int) -> Bool, more: fn(Int) -> Bool) {
  require 0 <= extra < size, more(extra), not fewer(extra)
  require every at in 0..size {
    if fewer(at) { more(at) }
  }

  claim range_list(0, size).count(fewer) < range_list(0, size).count(more)
}

proof fn positions_are_in_order(numbering: Numbering) {
  require numbering.is_valid()
  claim every a: Mark {
    every b: Mark {
      if numbering.has(a) and numbering.has(b) and a != b {
        numbering.position(a) != numbering.position(b)
          and (numbering.position(a) < numbering.position(b))
            == (numbering.number(a) < numbering.number(b))
      }
    }
  } by {
    if numbering.number(a) < numbering.number(b) { position_rises(numbering, a, b) }
  }
}

proof fn spreads_next(numbering: Numbering, window: Window, mark: Mark) {
  require numbering.is_valid(), numbering.fits(window), numbering.has(mark)
  require numbering.place_in(window, mark) < window.count
  claim mark != top and numbering.has(numbering.neighbors[mark].next)
  claim every other: Mark {
    if numbering.has(other) {
      (other == numbering.neighbors[mark].next)
        == (numbering.position(other) == numbering.position(mark) + 1)
    }
  }

  positions_are_in_order(numbering)
  positions_follow(numbering, mark, numbering.neighbors[mark].next)
}

proof fn spreading_keeps_order(earlier: Numbering, numbers: List<Int>, window: Window, step: Int) {
  require earlier.is_valid(),
    earlier.fits(window),
    earlier.is_spread(numbers, window, step, window.count)
  require 1 <= step, window.count * step < window.width
  claim numbers[bottom] == 0 and numbers[top] == earlier.number(top)
  claim every a: Mark {
    every b: Mark {
      if earlier.has(a) and earlier.has(b) {
        (numbers[a] < numbers[b]) == (earlier.number(a) < earlier.number(b))
      }
    }
  }

  positions_are_in_order(earlier)
  prove every mark: Mark {
    if earlier.has(mark) {
      place = earlier.place_in(window, mark)
      (place < 1) == (numbers[mark] <= window.start)
        and (place > window.count) == (numbers[mark] >= window.start + window.width)
    }
  }
}
