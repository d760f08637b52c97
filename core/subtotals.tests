import random

// Returns the tree's real height, after checking that it's balanced all through.
fn checked_height(tree: Subtotals) -> Int {
  node = tree.root else return 0
  (left, right) = (checked_height(node.left), checked_height(node.right))
  expect (left - right).abs() <= 1 and node.height == 1 + max(left, right)
  node.height
}

test "sums and listings match a plain list, and the tree stays balanced" (seed: u64) {
  var rng = random.new(seed), numbers = List.filled_by(40, mark => 3 * mark)
  rng.shuffle(edit numbers)
  in_order = List.filled_by(numbers.size, mark => u32(mark)).sorted_by(mark => numbers[mark])
  var tree = Subtotals.new(), model = List.filled(numbers.size, Tally {})
  for _ in 0..200 {
    mark = u32(rng.below(numbers.size))
    change = if model[mark].count > 0 and rng.below(2) == 0 {
      Tally { count: -model[mark].count, amount: -model[mark].amount }
    } else {
      Tally { count: 1, amount: rng.below(21) - 10 }
    }

    tree.add(mark, change, numbers)
    model[mark] = model[mark].plus(change)
    _ = checked_height(tree)

    ends = in_order.filter(_ => rng.below(5) == 0)
    var ranges = Ranges.empty()
    for at in 1..ends.size by 2 {
      ranges = ranges.union(Ranges.between(ends[at - 1], ends[at]), numbers)
    }

    inside = in_order.filter(each => model[each].count > 0 and ranges.has(numbers, numbers[each]))
    expect tree.marks_in(ranges, numbers) == inside
    expect tree.sum_in(ranges, numbers).count == inside.sum(each => model[each].count)
    expect tree.sum_in(ranges, numbers).amount == inside.sum(each => model[each].amount)
  }
}

test "marks that come and go in order leave a shallow tree" {
  numbers = List.filled_by(1023, mark => mark)
  var tree = Subtotals.new()
  for mark in 0..1023 { tree.add(u32(mark), Tally { count: 1 }, numbers) }
  expect checked_height(tree) == 10
  for mark in 0..1023 { tree.add(u32(mark), Tally { count: -1 }, numbers) }
  expect tree.root is none
}
