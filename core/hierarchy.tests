import random

test "each category of a tree has one range, however often it's renumbered" (picks: List<u8>) {
  var hierarchy = Hierarchy.new(12)
  var categories: List<Mark> = [hierarchy.add([])]
  for pick in picks.first_items(100) {
    parent = categories[categories.size - 1 - Int(pick) % min(categories.size, 3)]
    categories.push(hierarchy.add([parent]))
  }

  expect categories.all(category => hierarchy.ranges(category).count() == 1)
  expect hierarchy.all_under(categories[0]).sorted() == categories
}

test "the parent that isn't the host gets another range, and an ancestor of both doesn't" {
  var hierarchy = Hierarchy.new()
  food = hierarchy.add([])
  fruit = hierarchy.add([food])
  nuts = hierarchy.add([food])
  salad = hierarchy.add([food])
  tomato = hierarchy.add([fruit, salad])
  cherry_tomato = hierarchy.add([tomato])
  expect [food, fruit, salad].map(category => hierarchy.ranges(category).count()) == [1, 2, 1]
  expect hierarchy.all_under(fruit) == [fruit, cherry_tomato, tomato]
  expect hierarchy.all_under(food) == [fruit, nuts, cherry_tomato, tomato, salad, food]
}

test "a new category under both a parent and its child is numbered under the child" {
  var hierarchy = Hierarchy.new()
  food = hierarchy.add([])
  fruit = hierarchy.add([food])
  _ = hierarchy.add([food])
  _ = hierarchy.add([food, fruit])
  expect hierarchy.ranges(fruit).count() == 1
}

test "a new category is numbered under the parent with the most ancestors, even a shallow one" {
  var hierarchy = Hierarchy.new()
  deep = hierarchy.add([hierarchy.add([hierarchy.add([])])])
  shallow = hierarchy.add(List.filled_by(3, _ => hierarchy.add([])))
  child = hierarchy.add(if each(false, true) { [deep, shallow] } else { [shallow, deep] })
  expect hierarchy.numbering.next(child) == shallow
}

test "of two parents with as many ancestors, the one with the higher number is chosen" {
  var hierarchy = Hierarchy.new()
  (low, high) = (hierarchy.add([]), hierarchy.add([]))
  child = hierarchy.add(if each(false, true) { [low, high] } else { [high, low] })
  expect hierarchy.numbering.next(child) == high
}

test "a link that would form a loop is refused" {
  var hierarchy = Hierarchy.new()
  (a, b, c) = (hierarchy.add([]), hierarchy.add([]), hierarchy.add([]))
  expect hierarchy.link(a, b) == :linked(1) and hierarchy.link(b, c) == :linked(1)
  expect hierarchy.link(c, a) == :would_loop and hierarchy.link(a, a) == :would_loop
  expect hierarchy.link(a, c) == :linked(0) and hierarchy.link(a, c) == :already_linked
}

test "a gap lasts for thousands of children" {
  var hierarchy = Hierarchy.new()
  root = hierarchy.add([])
  for _ in 0..5000 { _ = hierarchy.add([hierarchy.add([root])]) }
  expect hierarchy.numbering.renumberings == 0
}

// The branches that are checked against the model are all small, so this carries that over to the
// way that large ones are removed. Late links scatter a branch's numbers.
test "removing a branch at once gives the same links and ranges as removing it one by one" (
  seed: u64,
) {
  var rng = random.new(seed), whole = Hierarchy.new(each(6, 62)), categories = List<Mark>()
  for _ in 0..20 {
    categories.push(whole.add(categories.filter(_ => rng.below(categories.size) < 1)))
  }

  for _ in 0..8 {
    _ = whole.link(categories[rng.below(20)], categories[rng.below(20)])
  }

  for root in categories {
    branch = whole.branch(root)
    var at_once = copy whole, one_by_one = copy whole
    at_once.remove_at_once(branch)
    one_by_one.remove_one_by_one(branch.gone)
    for category in categories {
      expect at_once.parents(category) == one_by_one.parents(category)
      expect at_once.children(category) == one_by_one.children(category)
      expect at_once.ranges(category) == one_by_one.ranges(category)
    }
  }
}
