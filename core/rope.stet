// A list of marks that's quick to change in the middle, however long it is.
//
// A short one is a plain list, and a long one is cut in two, again and again. A part whose sides
// have become uneven is cut afresh, which costs O(log n) for each mark that's changed, amortized.
import ./numbering { Mark }
import ./rising { is_rising, rank }

// A longer list is cut in two. Moving this many marks along takes about as long as finding a place.
const longest_piece = 1024

pub type Rope = piece(List<Mark>) | fork(Box<Fork>)

// The right side starts at `middle`, with `middle_mark`.
type Fork { left: Rope, right: Rope, size: Size, middle: Size, middle_mark: Mark }
  claim @middle == @left.marks().size and @size == @middle + @right.marks().size
  claim @right.marks().get(0) == @middle_mark

pub fn Rope.of(take marks: List<Mark>) -> Rope {
  claim result.marks() == old marks

  if marks.size <= longest_piece { :piece(marks) } else { cut_up(marks) }
}

pub fn Rope.size(self) -> Size {
  claim result == @marks().size

  match self {
    :piece(marks) => marks.size
    :fork(fork) => fork.size
  }
}

pub fn Rope.get(self, at: Size) -> Mark {
  claim @marks().get(at) == result

  match self {
    :piece(marks) => marks[at]
    :fork(fork) => if at < fork.middle {
      fork.left.get(at)
    } else {
      fork.right.get(at - fork.middle)
    }
  }
}

// Lends the marks if they're all in one piece, which spares a caller the copy that `list` makes.
pub fn Rope.only_piece(self) -> [Mark]? {
  claim if result is some(marks) { marks == @marks() }

  :piece(marks) = self else return none
  marks
}

pub fn Rope.list(self) -> List<Mark> {
  claim result == @marks()

  var marks = List<Mark>()
  marks.reserve(@size())
  @add_to(edit marks)
  marks
}

// Replaces the marks from `start` up to `end` with others.
pub fn Rope.splice(edit self, start: Size, end: Size, others: [Mark]) {
  require start <= end <= @size()
  claim @marks() == (old self).marks()[..start] + others + (old self).marks()[end..]

  match edit self {
    :piece(marks) => {
      splice_list(edit marks, start, end, others)
      if marks.size > longest_piece { self = cut_up(marks) }
    }
    :fork(fork) => {
      middle = fork.middle
      if start >= middle {
        fork.right.splice(start - middle, end - middle, others)
      } else {
        fork.left.splice(start, min(end, middle), others)
        if end > middle { fork.right.splice(0, end - middle, []) }
      }

      if are_even(fork.left.size(), fork.right.size()) {
        fork.middle = fork.left.size()
        fork.size = fork.middle + fork.right.size()
        if start <= middle <= end { fork.middle_mark = fork.right.get(0) }
      } else {
        self = Rope.of(fork.left.list() + fork.right.list())
      }
    }
  }
}

// Returns the position at which a number belongs. The marks have to be in the order of their
// numbers, and the answer has to be from `low` to `high`.
pub fn Rope.search(self, low: Size, high: Size, numbers: [Int], number: Int) -> Size {
  spec below = rank(@marks(), numbers, number)
  spec is_sound = is_rising(@marks(), numbers) and low <= below <= high
  claim if is_sound { result == below }

  var rest: read Rope = self, skipped = 0
  loop {
    invariant if is_sound {
      is_rising(rest.marks(), numbers) and below == skipped + rank(rest.marks(), numbers, number)
    }

    match rest {
      :piece(marks) => {
        (first, end) = (max(low - skipped, 0), min(high - skipped, marks.size))
        return skipped + first + marks[first..end].partition_point(mark => numbers[mark] < number)
      }
      :fork(fork) => if numbers[fork.middle_mark] < number {
        skipped += fork.middle
        rest = fork.right
      } else {
        rest = fork.left
      }
    }
  }
}

fn Rope.add_to(self, edit all: List<Mark>) {
  claim all == old all + @marks()

  match self {
    :piece(marks) => all.extend(marks)
    :fork(fork) => {
      fork.left.add_to(edit all)
      fork.right.add_to(edit all)
    }
  }
}

// This is `replace_range` for a few marks, which needn't be put in a List first.
fn splice_list(edit marks: List<Mark>, start: Size, end: Size, others: [Mark]) {
  require start <= end <= marks.size
  claim marks == (old marks)[..start] + others + (old marks)[end..]

  for done, mark in others {
    invariant marks == (old marks)[..start] + others[..done] + (old marks)[min(start + done, end)..]

    if start + done < end { marks[start + done] = mark } else { marks.insert(start + done, mark) }
  }

  if start + others.size < end { marks.remove_range(start + others.size, end) }
}

fn cut_up(marks: [Mark]) -> Rope {
  claim result.marks() == marks
  decreases marks.size

  if marks.size <= longest_piece { return :piece(marks) }
  middle = marks.size / 2
  (left, right) = (cut_up(marks[..middle]), cut_up(marks[middle..]))
  :fork(Box.of(Fork { left, right, size: marks.size, middle, middle_mark: marks[middle] }))
}

// Whether two sides are worth keeping apart, and neither is over three times the other.
fn are_even(left: Size, right: Size) -> Bool {
  left + right > longest_piece / 2 and max(left, right) <= 3 * min(left, right)
}

// The claims above are written in terms of these.

pub spec fn Rope.marks(self) -> [Mark] {
  match self {
    :piece(marks) => marks
    :fork(fork) => fork.left.marks() + fork.right.marks()
  }
}
