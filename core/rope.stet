// A list of marks that's quick to change in the middle, however long it is.
//
// A short one is a plain list, and a long one is cut in two, again and again. A part whose sides
// have become uneven is cut afresh, which costs O(log n) for each mark that's changed, amortized.
import ./numbering { Mark }

// A longer list is cut in two. Moving this many marks along takes about as long as finding a place.
const longest_piece = 1024

pub type Rope = piece(List<Mark>) | fork(Box<Fork>)

type Fork { left: Rope, right: Rope, size: Size, first_on_right: Mark }
  claim @size == @left.marks().size + @right.marks().size
  claim @right.marks().get(0) == @first_on_right

pub fn Rope.of(marks: [Mark]) -> Rope {
  claim result.marks() == marks
  decreases marks.size

  if marks.size <= longest_piece { return :piece(marks) }
  half = marks.size / 2
  fork_of(Rope.of(marks[..half]), Rope.of(marks[half..]))
}

pub fn Rope.size(self) -> Size {
  claim result == @marks().size

  match self {
    :piece(marks) => marks.size
    :fork(fork) => fork.size
  }
}

pub fn Rope.get(self, at: Size) -> Mark {
  claim @marks().get(at) == result

  match self {
    :piece(marks) => marks[at]
    :fork(fork) => {
      middle = fork.left.size()
      if at < middle { fork.left.get(at) } else { fork.right.get(at - middle) }
    }
  }
}

pub fn Rope.list(self) -> List<Mark> {
  claim result == @marks()

  var marks = List<Mark>()
  marks.reserve(@size())
  @add_to(edit marks)
  marks
}

// Replaces the marks from `start` up to `end` with others.
pub fn Rope.splice(edit self, start: Size, end: Size, others: [Mark]) {
  require start <= end <= @size()
  claim @marks() == (old self).marks()[..start] + others + (old self).marks()[end..]

  if edit self is :piece(marks) {
    marks.replace_range(start, end, copy others)
    if marks.size > longest_piece { self = Rope.of(marks) }
    return
  }

  :fork(fork) = replace(edit self, :piece([])) else panic("a rope is a piece or a fork")
  var (left, right) = (fork.left, fork.right)
  middle = left.size()
  if start >= middle {
    right.splice(start - middle, end - middle, others)
  } else {
    left.splice(start, min(end, middle), others)
    if end > middle { right.splice(0, end - middle, []) }
  }

  self = if are_even(left.size(), right.size()) {
    fork_of(left, right)
  } else {
    Rope.of(left.list() + right.list())
  }
}

// How many marks have a number below this one. They have to be in the order of their numbers, and
// the answer has to be from `low` to `high`.
pub fn Rope.count_below(self, low: Size, high: Size, numbers: [Int], number: Int) -> Size {
  claim if is_rising(@marks(), numbers) and low <= rank(@marks(), numbers, number) <= high {
    result == rank(@marks(), numbers, number)
  }

  match self {
    :piece(marks) => low + marks[low..high].partition_point(mark => numbers[mark] < number)
    :fork(fork) => {
      middle = fork.left.size()
      if numbers[fork.first_on_right] < number {
        middle + fork.right.count_below(max(low - middle, 0), high - middle, numbers, number)
      } else {
        fork.left.count_below(low, min(high, middle), numbers, number)
      }
    }
  }
}

fn Rope.add_to(self, edit all: List<Mark>) {
  claim all == old all + @marks()

  match self {
    :piece(marks) => all.extend(marks)
    :fork(fork) => {
      fork.left.add_to(edit all)
      fork.right.add_to(edit all)
    }
  }
}

fn fork_of(take left: Rope, take right: Rope) -> Rope {
  (size, first_on_right) = (left.size() + right.size(), right.get(0))
  :fork(Box.of(Fork { left, right, size, first_on_right }))
}

// Whether two sides are worth keeping apart, and neither is over three times the other.
fn are_even(left: Size, right: Size) -> Bool {
  left + right > longest_piece / 2 and max(left, right) <= 3 * min(left, right)
}

// The claims above are written in terms of these.

pub spec fn Rope.marks(self) -> [Mark] {
  match self {
    :piece(marks) => marks
    :fork(fork) => fork.left.marks() + fork.right.marks()
  }
}

pub spec fn is_rising(marks: [Mark], numbers: [Int]) -> Bool {
  (every mark in marks { mark < numbers.size }) and every j in 0..marks.size {
    every i in 0..j { numbers[marks[i]] < numbers[marks[j]] }
  }
}

pub spec fn rank(marks: [Mark], numbers: [Int], number: Int) -> Int {
  marks.count(mark => mark < numbers.size and numbers[mark] < number)
}
