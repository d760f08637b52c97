// Lists of marks that are in the order of their numbers.
import ./numbering { Mark }

// How many of some sorted marks have a number below this one.
pub fn count_below(marks: [Mark], numbers: [Int], number: Int) -> Size {
  claim result <= marks.size
  claim if is_rising(marks, numbers) {
    splits(marks, numbers, number, result) and result == rank(marks, numbers, number)
  }

  marks.partition_point(mark => numbers[mark] < number)
}

// The claims here and in other modules are written in terms of these.

pub spec fn is_rising(marks: [Mark], numbers: [Int]) -> Bool {
  (every mark in marks { mark < numbers.size }) and every j in 0..marks.size {
    every i in 0..j { numbers[marks[i]] < numbers[marks[j]] }
  }
}

pub spec fn rank(marks: [Mark], numbers: [Int], number: Int) -> Int {
  marks.count(mark => mark < numbers.size and numbers[mark] < number)
}

// The first `count` marks are below the number, and the rest aren't.
pub spec fn splits(marks: [Mark], numbers: [Int], number: Int, count: Int) -> Bool {
  0 <= count <= marks.size and every i in 0..marks.size {
    marks[i] < numbers.size and (i < count) == (numbers[marks[i]] < number)
  }
}

pub proof fn rank_splits(marks: [Mark], numbers: [Int], number: Int) {
  require is_rising(marks, numbers)
  claim splits(marks, numbers, number, rank(marks, numbers, number))
  decreases marks.size

  if marks.size > 0 { rank_splits(marks[..marks.size - 1], numbers, number) }
}
