part of subtotals

spec fn Subtotals.is_summed(self) -> Bool {
  node = @root else return true
  node.left.is_summed() and node.right.is_summed() and node.has_right_sum()
}

spec fn Node.has_right_sum(self) -> Bool {
  @sum.amount == @left.sum_of_amounts() + @own.amount + @right.sum_of_amounts()
    and @sum.count == @left.sum_of_counts() + @own.count + @right.sum_of_counts()
}

spec fn Subtotals.sum_of_amounts(self) -> Int { @items().sum(item => item.tally.amount) }

spec fn Subtotals.sum_of_counts(self) -> Int { @items().sum(item => item.tally.count) }

spec fn Node.has_summed_sides(self) -> Bool { @left.is_summed() and @right.is_summed() }

spec fn is_in_order(items: [Item], numbers: [Int]) -> Bool {
  (every item in items { item.mark < numbers.size }) and every j in 0..items.size {
    every i in 0..j { numbers[items[i].mark] < numbers[items[j].mark] }
  }
}

spec fn Subtotals.lies_within(self, ranges: Ranges, stretch: Stretch, numbers: [Int]) -> Bool {
  every item in @items() {
    item.mark < numbers.size and ranges.spans(stretch, numbers, numbers[item.mark])
  }
}

proof fn sides_lie_within(
  tree: Subtotals,
  node: Node,
  ranges: Ranges,
  stretch: Stretch,
  cut: Cut,
  numbers: [Int],
) {
  require tree.root is some(root) and identical(root.value, node)
  require tree.is_valid(numbers),
    ranges.is_valid(numbers),
    tree.lies_within(ranges, stretch, numbers)
  require node.mark < numbers.size
  require ranges.is_cut(cut, stretch, numbers, numbers[node.mark])
  claim node.left.is_valid(numbers) and node.right.is_valid(numbers)
  claim node.left.lies_within(ranges, cut.below, numbers)
  claim node.right.lies_within(ranges, cut.above, numbers)
}

proof fn all_or_nothing(tree: Subtotals, ranges: Ranges, stretch: Stretch, numbers: [Int]) {
  (amount, count) = (tree.amount_in(ranges, numbers), tree.count_in(ranges, numbers))

  require tree.is_summed(), tree.lies_within(ranges, stretch, numbers)

  claim tree.sum().amount == tree.sum_of_amounts() and tree.sum().count == tree.sum_of_counts()
  claim if stretch.is_all_inside() {
    amount == tree.sum_of_amounts() and count == tree.sum_of_counts()
  }

  claim if stretch.is_all_outside() { amount == 0 and count == 0 }

  if stretch.is_all_inside() {
    prove every item in tree.items() { ranges.covers_mark(numbers, item.mark) }
  } else if stretch.is_all_outside() {
    prove every item in tree.items() { not ranges.covers_mark(numbers, item.mark) }
  }
}

// The tree has just the marks whose tallies don't come to nothing, and has each of them once.
pub proof fn has_own_tallies(tree: Subtotals, numbers: [Int]) {
  require tree.is_valid(numbers), tree.has_no_blanks()
  claim tree.items().all_distinct(item => item.mark)
  claim every item in tree.items() {
    tree.amount_at(item.mark) == item.tally.amount and tree.count_at(item.mark) == item.tally.count
  }

  claim every mark: Mark {
    tree.has(mark) == (tree.amount_at(mark) != 0 or tree.count_at(mark) != 0)
  }
}

// A tree is still in order under any numbers that put its marks in the same order.
pub proof fn survives_renumbering(tree: Subtotals, earlier: Numbering, numbering: Numbering) {
  require tree.is_valid(earlier.numbers), numbering.keeps_order_of(earlier)
  require every item in tree.items() { earlier.has(item.mark) }
  claim tree.is_valid(numbering.numbers)
}
