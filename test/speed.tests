// Edits that would go over a test's time limit if they visited more than they have to. The scripts
// beside this file time whole catalogs against the clock.
import random
import ../catalog { Catalog, chain }
import ./edits { apply, random_edit }

// This would go over the time limit if each removal visited all of the category's ancestors.
test "a deep chain is quick to take apart" {
  var catalog = chain(0, 49_999)
  for name in reverse 1..50_000 { catalog.remove_category(name) }
  expect catalog.categories_under(0) == [0] and catalog.ranges(0).size == 1
}

// The survivor's ancestors cover the child already, so none of them has to be visited.
test "a duplicate is quick to merge into the end of a deep chain" {
  var catalog = chain(-100_000, 0)
  for _ in 0..20_000 {
    catalog.add_category(1)
    catalog.link(0, 1)
    catalog.merge_category(1, -1)
  }

  expect catalog.parents(0) == [-1] and catalog.ranges(-100_000).size == 1
}

// Every new category also goes under the end of a long chain, so no edit changes the chain's
// ranges. Any kind of edit that walked up the chain would take this over the time limit.
test "an edit spends no time on ancestors whose ranges stay the same" {
  var rng = random.new(3), catalog = chain(-100_000, -1)
  for _ in 0..200_000 {
    var change = random_edit(edit rng, 8)
    if edit change is :add_category(_, parents) { parents.push(-1) }
    if edit change is :add_path(path) { path.insert(0, -1) }
    outcome = apply(edit catalog, change) catch problem { :refused(problem) }
    if outcome is :created(names) {
      for name in names { catalog.link(name, -1) }
    }
  }

  expect catalog.categories_under(-100_000).size == catalog.categories().size
  expect catalog.ranges(-100_000).size == 1
}

// This would go over the time limit if each merge visited the survivor's descendants.
test "a small category is quick to merge into its large child, or to dissolve above it" {
  var catalog = Catalog<Int, Int>.new()
  catalog.add_category(0)
  for name in 1..100_000 { catalog.add_category(name, [name / 2]) }

  for round in 0..20_000 {
    catalog.add_category(-1)
    catalog.link(0, -1)
    if round % 2 == 0 { catalog.merge_category(-1, 0) } else { catalog.dissolve_category(-1) }
  }

  expect catalog.parents(0).is_empty() and catalog.categories_under(0).size == 100_000
}

// Going through the child's parents, or the entry's categories, for each one would take minutes.
test "a wide branch is quick to remove, even if a child and an entry are under all of it" {
  var catalog = Catalog<Int, Int>.of([-1, -2], [])
  wide = List.filled_by(100_000, name => name)
  for name in wide { catalog.add_category(name, [-1]) }
  catalog.add_category(-3, [-2])
  for name in wide { catalog.link(-3, name) }
  catalog.put(0, 7, wide + [-3])

  expect catalog.remove_branch(-1).categories.size == wide.size + 1
  expect catalog.parents(-3) == [-2] and catalog.categories_of(0) == [-3] and catalog.total(-2) == 7
}

// This would go over the time limit if the search for a loop tried each pair of names.
test "a very long path is quick to add, to add again, to add steps to and to refuse" {
  var catalog = Catalog<Int, Int>.new()
  evens = List.filled_by(100_000, at => 2 * at)
  expect catalog.add_path(evens) == evens and catalog.add_path(evens).is_empty()
  expect catalog.add_path(evens + [-1, 0]) fails :would_loop(0, -1)

  all = List.filled_by(2 * evens.size, name => name)
  expect catalog.add_path(all) == evens.map(name => name + 1)
  expect catalog.parents(2) == [0, 1] and catalog.categories_under(0).size == all.size
}
