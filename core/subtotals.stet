// A tally for each mark that has one, and the sum of those in any ranges.
//
// It's an AVL tree in the order of the marks' numbers, where each node also keeps the sum of its
// subtree. A renumbering keeps that order, so it doesn't have to touch the tree.
import ./numbering { Mark, Numbering }
import ./ranges { Cut, Ranges, Stretch }

part proofs/subtotals

// Some entries and the sum of their amounts. Any Ints that fit in memory add up within an i128.
pub data Tally { count: Int = 0, amount: i128 = 0 }

pub fn Tally.plus(self, other: Tally) -> Tally {
  Tally { count: @count + other.count, amount: @amount + other.amount }
}

type Node { mark: Mark, own: Tally, sum: Tally, height: Int, left: Subtotals, right: Subtotals }

pub type Subtotals { root: Box<Node>? }

pub fn Subtotals.new() -> Subtotals {
  claim result.items().size == 0 and result.is_summed()

  Subtotals { root: none }
}

// Adds to a mark's tally. A mark whose tally comes to nothing is dropped.
pub fn Subtotals.add(edit self, mark: Mark, change: Tally, numbers: [Int]) {
  claim if (old self).is_valid(numbers) and (old self).has_place_for(mark, numbers) {
    @is_valid(numbers)
  }

  claim every ranges: Ranges {
    @amount_in(ranges, numbers)
      == (old self).amount_in(ranges, numbers)
        + if ranges.covers_mark(numbers, mark) { change.amount } else { 0 }
  }

  claim every ranges: Ranges {
    @count_in(ranges, numbers)
      == (old self).count_in(ranges, numbers)
        + if ranges.covers_mark(numbers, mark) { change.count } else { 0 }
  }

  claim every item in @items() {
    item.mark == mark or any earlier in (old self).items() { earlier.mark == item.mark }
  }

  claim every other: Mark {
    @amount_at(other) == (old self).amount_at(other) + if other == mark { change.amount } else { 0 }
  }

  claim every other: Mark {
    @count_at(other) == (old self).count_at(other) + if other == mark { change.count } else { 0 }
  }

  claim if (old self).is_valid(numbers)
      and (old self).has_place_for(mark, numbers)
      and (old self).has_no_blanks()
      and (change != Tally {} or (old self).has(mark)) {
    @has_no_blanks()
  }

  edit node = @root else {
    (left, right) = (Subtotals.new(), Subtotals.new())
    @root = Box.of(Node { mark, own: change, sum: change, height: 1, left, right })
    return
  }

  if mark == node.mark {
    node.own = node.own.plus(change)
    if node.own == Tally {} { return @remove_root() }
  } else if numbers[mark] < numbers[node.mark] {
    node.left.add(mark, change, numbers)
  } else {
    node.right.add(mark, change, numbers)
  }

  @rebalance()
}

pub fn Subtotals.sum_in(self, ranges: Ranges, numbers: [Int]) -> Tally {
  claim if @is_valid(numbers) and ranges.is_valid(numbers) {
    result.amount == @amount_in(ranges, numbers) and result.count == @count_in(ranges, numbers)
  }

  @sum_within(ranges, ranges.whole(), numbers)
}

// All of this subtree's numbers are in the stretch, so it may need no closer look.
fn Subtotals.sum_within(self, ranges: Ranges, stretch: Stretch, numbers: [Int]) -> Tally {
  spec is_sound =
    @is_valid(numbers) and ranges.is_valid(numbers) and @lies_within(ranges, stretch, numbers)
  claim if is_sound {
    result.amount == @amount_in(ranges, numbers) and result.count == @count_in(ranges, numbers)
  }

  proof if is_sound { all_or_nothing(self, ranges, stretch, numbers) }
  if stretch.is_all_inside() { return @sum() }
  if stretch.is_all_outside() { return Tally {} }

  node = @root else return Tally {}
  cut = ranges.cut(stretch, numbers, numbers[node.mark])
  proof if is_sound { sides_lie_within(self, node, ranges, stretch, cut, numbers) }

  left = node.left.sum_within(ranges, cut.below, numbers)
  right = node.right.sum_within(ranges, cut.above, numbers)
  left.plus(right).plus(if cut.is_inside { node.own } else { Tally {} })
}

// Returns the marks in these ranges that have a tally, in order.
pub fn Subtotals.marks_in(self, ranges: Ranges, numbers: [Int]) -> List<Mark> {
  claim if @is_valid(numbers) and ranges.is_valid(numbers) {
    result == @marks_covered(ranges, numbers)
  }

  var found = List<Mark>()
  @find_within(ranges, ranges.whole(), numbers, edit found)
  found
}

// The stretch is as in `sum_within`.
fn Subtotals.find_within(
  self,
  ranges: Ranges,
  stretch: Stretch,
  numbers: [Int],
  edit found: List<Mark>,
) {
  spec is_sound =
    @is_valid(numbers) and ranges.is_valid(numbers) and @lies_within(ranges, stretch, numbers)
  claim if is_sound { found == old found + @marks_covered(ranges, numbers) }

  if stretch.is_all_outside() { return }
  node = @root else return
  cut = ranges.cut(stretch, numbers, numbers[node.mark])
  proof if is_sound { sides_lie_within(self, node, ranges, stretch, cut, numbers) }

  node.left.find_within(ranges, cut.below, numbers, edit found)
  if cut.is_inside { found.push(node.mark) }
  node.right.find_within(ranges, cut.above, numbers, edit found)
}

fn Subtotals.sum(self) -> Tally { @root?.sum else Tally {} }

fn Subtotals.height(self) -> Int { @root?.height else 0 }

// How much taller the right side is than the left.
fn Subtotals.lean(self) -> Int {
  node = @root else return 0
  node.right.height() - node.left.height()
}

fn Subtotals.remove_root(edit self) {
  claim if old @root is some(node) {
    @items() == node.left.items() + node.right.items()
      and if node.has_summed_sides() { @is_summed() }
  }

  edit node = @root else panic("there's a root to remove")
  if node.right.root is none {
    @root = node.left.root.take()
  } else {
    (node.mark, node.own) = node.right.remove_first()
    @rebalance()
  }
}

fn Subtotals.remove_first(edit self) -> (Mark, Tally) {
  claim (old self).items() == [Item { mark: result.0, tally: result.1 }] + @items()
  claim if (old self).is_summed() { @is_summed() }

  edit node = @root else panic("there's a node to remove")
  if node.left.root is none {
    first = (node.mark, node.own)
    @root = node.right.root.take()
    return first
  }

  first = node.left.remove_first()
  @rebalance()
  first
}

// Mends the root after one of its sides has changed, in height by at most one.
fn Subtotals.rebalance(edit self) {
  claim @items() == (old self).items()
  claim if old @root is some(node) and node.has_summed_sides() { @is_summed() }

  lean = @lean()
  edit node = @root else panic("there's a root to mend")
  if lean > 1 {
    if node.right.lean() < 0 { node.right.rotate_right() }
    @rotate_left()
  } else if lean < -1 {
    if node.left.lean() > 0 { node.left.rotate_left() }
    @rotate_right()
  } else {
    node.refresh()
  }
}

fn Subtotals.rotate_left(edit self) {
  claim @items() == (old self).items()
  claim if old @root is some(node) and node.has_summed_sides() { @is_summed() }

  var lower = @root.take() else panic("a tree that leans has a root")
  var upper = lower.right.root.take() else panic("a tree that leans right has a right side")
  lower.right.root = upper.left.root.take()
  lower.refresh()
  upper.left.root = lower
  upper.refresh()
  @root = upper
}

fn Subtotals.rotate_right(edit self) {
  claim @items() == (old self).items()
  claim if old @root is some(node) and node.has_summed_sides() { @is_summed() }

  var lower = @root.take() else panic("a tree that leans has a root")
  var upper = lower.left.root.take() else panic("a tree that leans left has a left side")
  lower.left.root = upper.right.root.take()
  lower.refresh()
  upper.right.root = lower
  upper.refresh()
  @root = upper
}

fn Node.refresh(edit self) {
  claim if @has_summed_sides() { @has_right_sum() }

  @sum = @left.sum().plus(@own).plus(@right.sum())
  @height = 1 + max(@left.height(), @right.height())
}

// The claims above are written in terms of these.

pub data Item { mark: Mark, tally: Tally }

// Each mark in the tree, with its own tally, from left to right.
pub spec fn Subtotals.items(self) -> [Item] {
  node = @root else return []
  node.left.items() + [Item { mark: node.mark, tally: node.own }] + node.right.items()
}

pub spec fn Subtotals.amount_in(self, ranges: Ranges, numbers: [Int]) -> Int {
  @items().sum(item => if ranges.covers_mark(numbers, item.mark) { item.tally.amount } else { 0 })
}

pub spec fn Subtotals.count_in(self, ranges: Ranges, numbers: [Int]) -> Int {
  @items().sum(item => if ranges.covers_mark(numbers, item.mark) { item.tally.count } else { 0 })
}

pub spec fn Subtotals.has(self, mark: Mark) -> Bool {
  any item in @items() { item.mark == mark }
}

pub spec fn Subtotals.amount_at(self, mark: Mark) -> Int {
  @items().sum(item => if item.mark == mark { item.tally.amount } else { 0 })
}

pub spec fn Subtotals.count_at(self, mark: Mark) -> Int {
  @items().sum(item => if item.mark == mark { item.tally.count } else { 0 })
}

pub spec fn Subtotals.has_no_blanks(self) -> Bool {
  every item in @items() { item.tally != Tally {} }
}

pub spec fn Subtotals.marks_covered(self, ranges: Ranges, numbers: [Int]) -> [Mark] {
  @items().filter(item => ranges.covers_mark(numbers, item.mark)).map(item => item.mark)
}

// The marks are in the order of their numbers, and each node has the sum of its subtree.
pub spec fn Subtotals.is_valid(self, numbers: [Int]) -> Bool {
  @is_summed() and is_in_order(@items(), numbers)
}

// The mark has a number, which no other mark in the tree has.
pub spec fn Subtotals.has_place_for(self, mark: Mark, numbers: [Int]) -> Bool {
  mark < numbers.size
    and every item in @items() { item.mark == mark or numbers.get(item.mark) != numbers[mark] }
}
