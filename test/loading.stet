// Loads and rebuilds large catalogs of many shapes. It fails if that's slow, if it makes too many
// ranges, or if an answer is wrong. An argument sets the size of the shapes that take one.
import catalog { Catalog }
import random
import ./checks { check, check_by_search, check_mean_ranges, range_counts, timed, timed_by_outcome }
import ./shapes {
  Large, Row, added_by_paths, added_from, chain, made_from, one_or_two, sale, shop, shuffled_paths,
  tree, tree_on_sale,
}

fn main() {
  size = Env.args().first()?.to_int() else 200_000
  bushy(size)
  one_chain(size)
  backward_chain(size)
  star(size)
  from_paths(size) catch problem { panic("a tree's path was refused: {problem}") }

  for is_shuffled in [false, true] { on_sale(is_shuffled) }
  for seed in 0..6 { with_shared_parents(seed) }
  for is_swapped in [false, true] {
    used_copy(is_swapped)
    two_chains(is_swapped)
  }

  linked_chains()
  leaves_under_a_path()
  crossed_chains()
}

// Each category has a random parent, and one in ten has two. So does each of three times as many
// entries.
fn bushy(size: Int) {
  var rng = random.new(1), large = Large.new()
  large.add_category(0)
  timed("bushy: add {size} categories", none, () => {
    for name in 1..size { large.add_category(name, one_or_two(edit rng, name)) }
  })

  timed("bushy: put {3 * size} entries", none, () => {
    for key in 0..3 * size { large.put(key, rng.below(1000), one_or_two(edit rng, size)) }
  })

  var related = 0, sum: i128 = 0
  timed("bushy: test {size} pairs", none, () => {
    for _ in 0..size {
      related += Int(large.is_under(rng.below(size), rng.below(size)))
    }
  })

  timed("bushy: total every category", none, () => for name in 0..size { sum += large.total(name) })
  timed("bushy: total the root", none, () => sum += large.total(0))
  timed("bushy: list the root", none, () => sum += large.entries_under(0).size)
  Console.print("bushy: {related} pairs are related, and the answers add up to {sum}")

  // One category in ten adds a range to the ancestors of its second parent, of which there are
  // about ln(size). Numbering it under the wrong one of its parents is enough to go over this
  // limit.
  most_ranges = 1.15 + F64(size).ln() / 10.0
  check_mean_ranges("bushy", large, most_ranges)

  timed("bushy: move {size / 100} categories", none, () => {
    for _ in 0..size / 100 {
      name = 1 + rng.below(size - 1)
      large.unlink(name, large.parents(name)[0])
      large.link(name, rng.below(name))
    }
  })

  // A move leaves a hole in the ranges of its old ancestors, and adds to those of its new ones.
  check_mean_ranges("bushy, moved", large, 1.25 * most_ranges)

  rebuilt = timed("bushy: rebuild", none, () => large.rebuilt())
  check_mean_ranges("bushy, rebuilt", rebuilt, most_ranges)
  for name in [0, 1, 2, 10, 100, 1000] {
    check_by_search("bushy", large, name)
    check_by_search("bushy, rebuilt", rebuilt, name)
  }
}

// The worst case for gaps, since each category goes in the newest one.
fn one_chain(size: Int) {
  var large = Large.new()
  large.add_category(0)
  timed("chain: add {size} categories", none, () => {
    for name in 1..size { large.add_category(name, [name - 1]) }
  })

  for key in 0..size { large.put(key, key, [key]) }
  check_mean_ranges("chain", large, 1.0)
  if large.renumberings() > size / 10 { panic("too many edits renumbered") }
  timed("chain: cut and rejoin", none, () => {
    large.unlink(size / 2, size / 2 - 1)
    _ = large.link(size / 2, size / 2 - 1)
  })

  check_mean_ranges("chain, rejoined", large, 1.0)
  check_by_search("chain, rebuilt", large.rebuilt(), 0)
  check_by_search("chain", large, size / 3)
}

// Each child is listed before its parent, so `of` has to follow the whole chain to find its top.
fn backward_chain(size: Int) {
  names = List.filled_by(size, name => name)
  var links = List.filled_by(size - 1, name => (name, name + 1))
  large = timed("backward chain: make it", none, () => Large.of(names, links))
  check_mean_ranges("backward chain", large, 1.0)
  check("backward chain", large.categories_under(size - 1) == names)

  links.push((size - 1, 0))
  _ = Large.of(names, links) catch :would_loop(_, _) { return }
  panic("a loop through the whole chain wasn't refused")
}

// One category with all the others as its children, and one entry that's in every child.
fn star(size: Int) {
  var large = Large.new()
  large.add_category(0)
  timed(
    "star: add {size} categories",
    none,
    () => for name in 1..size { large.add_category(name, [0]) },
  )
  timed("star: put an entry in all", none, () => large.put(0, 7, large.children(0)))
  check_mean_ranges("star", large, 1.0)
  check_by_search("star", large, 0)
  large.remove(0)
  timed("star: remove them", none, () => for name in 1..size { large.remove_category(name) })
  check_by_search("star", large, 0)
}

// Eight trees that are loaded from a path for each category, in a random order. With 200,000
// categories, they're six deep. The names are Texts, as a supplier's would be.
fn from_paths(size: Int) {
  rows =
    List.filled_by(size, name => Row { name, parents: if name < 8 { [] } else { [name / 8 - 1] } })
  paths: List<List<Text>> = shuffled_paths(rows, 3).map(path => path.map(name => "subject {name}"))
  var large = Catalog<Text, Int>.new(), created = 0
  timed("paths: load {size} categories", 25us * size, () => {
    for path in paths { created += large.add_path(path).size }
  })

  check("paths, new names", created == size)
  for path in paths {
    name = path[path.size - 1]
    check(name, large.parents(name) == path[..path.size - 1].last_items(1))
    check(name, large.ranges(name).size == 1)
  }

  Console.print("paths: {large.renumberings()} renumberings")
}

fn on_sale(is_shuffled: Bool) {
  rows = tree_on_sale(is_shuffled)
  what = if is_shuffled { "on sale, shuffled" } else { "on sale" }
  var all = List<Large>()
  all.push(timed("{what}: add", 5s, () => added_from(rows)))
  all.push(timed("{what}: make from links", 5s, () => made_from(rows)))
  all.push(timed("{what}: rebuild", 5s, () => all[0].rebuilt()))
  for edit large in all {
    for leaf in 62_500..500_000 { large.put(leaf, 1, [leaf]) }
    check(what, large.parents(62_500) == [7812, sale] and large.total(0) == 437_500)
    check(what, large.total(sale) == 218_750 and large.total(shop) == 218_750)
  }
}

// However many categories share a parent, and wherever their numbers fall in its ranges, loading
// takes time in step with the categories and ranges that it makes.
fn with_shared_parents(seed: Int) {
  size = 400_000
  var rng = random.new(u64(seed))
  (fanout, shared_count, depth) = (2 + rng.below(15), 1 + rng.below(3), 1 + rng.below(3))
  var rows = tree(size, fanout), shared_rows = List<Row>()

  // The shared parents are -1, -2 and so on, and each is at the end of a chain of its own.
  for last in 1..=shared_count {
    shared_rows.append(chain(List.filled_by(depth, step => -last - 10 * step).reversed()))
  }

  first_leaf = size / fanout + 1
  for edit row in rows[first_leaf..] {
    if rng.below(2) == 0 { row.parents.push(-1 - rng.below(shared_count)) }
  }

  if seed % 3 == 1 { rows[first_leaf..].reverse() }
  if seed % 3 == 2 { rng.shuffle(edit rows[first_leaf..]) }
  rows = shared_rows + rows

  _ = timed_by_outcome(
    "shared parents {seed}",
    large => 4us * (size + range_counts(large).sum()),
    () => if seed % 2 == 0 { added_from(rows) } else { added_by_paths(rows) },
  )
}

// A tree, and a used copy of it. Each used category is also under the one that it's a copy of.
fn used_copy(is_swapped: Bool) {
  size = 500_000
  var rows = tree(size)
  rows.push(Row { name: size, parents: [0] })
  for name in 1..size {
    rows.push(Row { name: size + name, parents: pair(name, size + (name - 1) / 8, is_swapped) })
  }

  what = if is_swapped { "used copy, swapped" } else { "used copy" }
  var large = timed("{what}: add", 5s, () => added_from(rows))
  check(what, range_counts(large).all(count => count <= 2))
  check(what, large.parents(size + 9) == if is_swapped { [size + 1, 9] } else { [9, size + 1] })
  for leaf in size / 8..size {
    large.put(leaf, 1, [leaf])
    large.put(size + leaf, 1, [size + leaf])
  }

  check(what, large.total(0) == 875_000 and large.total(size) == 437_500)
}

// Each step of a second chain is also under the same step of the first.
fn two_chains(is_swapped: Bool) {
  size = 10_000
  what = if is_swapped { "two chains, swapped" } else { "two chains" }
  var large = Large.new()
  timed("{what}: add", 1s, () => {
    large.add_path(List.filled_by(size, step => step))
    large.add_category(size, [0])
    for step in 1..size {
      large.add_category(size + step, pair(step, size + step - 1, is_swapped))
    }
  })

  check(what, range_counts(large).all(count => count <= 2))
}

// Each step of a chain is linked under every other step of one that's twice as long.
fn linked_chains() {
  size = 5000
  var large = Large.new()
  large.add_path(List.filled_by(2 * size, step => step))
  large.add_path(List.filled_by(size, step => -1 - step))
  for step in 0..size { large.link(-1 - step, 2 * step) }

  rebuilt = checked_rebuild("linked chains", 1s, large)
  check("linked chains", rebuilt.parents(-8) == [-7, 14])
  check("linked chains", rebuilt.is_under(-8, 14) and not rebuilt.is_under(-8, 15))
}

// A tree is loaded from its full paths, and then each leaf is linked under the end of another path.
fn leaves_under_a_path() {
  size = 200_000
  var large = Large.new()
  for path in shuffled_paths(tree(size), 2) { large.add_path(path) }
  large.add_path(List.filled_by(8, step => step - 8))
  for leaf in size / 8..size { large.link(leaf, -1) }
  _ = checked_rebuild("leaves under a path", 5s, large)
}

// Half of the leaves at the end of a long chain are also at the end of a shorter one, and were put
// there first. Numbering them all along the long one would take 400 million ranges.
fn crossed_chains() {
  size = 20_000
  var large = Large.of([size], [])
  large.add_path(List.filled_by(size, step => step))
  for leaf in 2 * size..4 * size {
    large.add_category(leaf, if leaf % 2 == 0 { [size - 1] } else { [size] })
  }

  for leaf in 2 * size..4 * size by 2 { large.link(leaf, size) }
  large.add_path(List.filled_by(size + 1, step => -1 - step))
  large.link(size, -1 - size)
  _ = checked_rebuild("crossed chains", 2s, large)
}

fn checked_rebuild(what: Str, limit: Duration, large: Large) -> Large {
  rebuilt = timed("{what}: rebuild", limit, () => large.rebuilt())
  (before, after) = (range_counts(large).sum(), range_counts(rebuilt).sum())
  Console.print("{what}: from {before} ranges to {after}")
  if after > before { panic("{what}: rebuilding made more ranges") }
  rebuilt
}

fn pair(a: Int, b: Int, is_swapped: Bool) -> List<Int> {
  if is_swapped { [b, a] } else { [a, b] }
}
