fn Hierarchy.range_count(self, category: Mark) -> Int { @ranges(category).count() }

test "each category of a tree has one range, however often it's renumbered" (picks: List<u8>) {
  var hierarchy = Hierarchy.new(12)
  var categories: List<Mark> = [hierarchy.add([])]
  for pick in picks.first_items(100) {
    parent = categories[categories.size - 1 - Int(pick) % min(categories.size, 3)]
    categories.push(hierarchy.add([parent]))
  }

  expect categories.all(category => hierarchy.range_count(category) == 1)
  expect hierarchy.all_under(categories[0]).sorted() == categories
}

test "a second parent gets another range, and an ancestor of both parents doesn't" {
  var hierarchy = Hierarchy.new()
  food = hierarchy.add([])
  fruit = hierarchy.add([food])
  salad = hierarchy.add([food])
  tomato = hierarchy.add([fruit, salad])
  cherry_tomato = hierarchy.add([tomato])
  expect [food, fruit, salad].map(category => hierarchy.range_count(category)) == [1, 1, 2]
  expect hierarchy.all_under(salad) == [cherry_tomato, tomato, salad]
  expect hierarchy.all_under(food) == [cherry_tomato, tomato, fruit, salad, food]
}

test "a new category is numbered under its deepest parent" {
  var hierarchy = Hierarchy.new()
  food = hierarchy.add([])
  fruit = hierarchy.add([food])
  _ = hierarchy.add([food])
  _ = hierarchy.add([food, fruit])
  expect hierarchy.range_count(fruit) == 1
}

test "a link that would form a loop is refused" {
  var hierarchy = Hierarchy.new()
  (a, b, c) = (hierarchy.add([]), hierarchy.add([]), hierarchy.add([]))
  expect hierarchy.link(a, b) == :linked and hierarchy.link(b, c) == :linked
  expect hierarchy.link(c, a) == :would_loop and hierarchy.link(a, a) == :would_loop
  expect hierarchy.link(a, c) == :linked and hierarchy.link(a, c) == :already_linked
}

test "a gap lasts for thousands of children" {
  var hierarchy = Hierarchy.new()
  root = hierarchy.add([])
  for _ in 0..5000 { _ = hierarchy.add([hierarchy.add([root])]) }
  expect hierarchy.numbering.renumberings == 0
}
