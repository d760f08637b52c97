// Checks that a catalog takes few ranges and few renumberings. A catalog that took many would still
// give the right answers, so the model can't tell.
import random
import ../catalog { Catalog, chain, with_bits }
import ./edits { apply, random_edit }
import ./harness { range_counts }

test "a tree that's given in any order gets one range for each category" (seed: u64) {
  var rng = random.new(seed)
  var names = List.filled_by(60, name => name)
  var links = List.filled_by(59, at => (at + 1, rng.below(at + 1)))
  rng.shuffle(edit names)
  rng.shuffle(edit links)
  at_once = Catalog<Int, Int>.of(names, links)
  expect names.all(name => at_once.ranges(name).size == 1)

  var linked_later = Catalog<Int, Int>.of(names, [])
  for (child, parent) in links { linked_later.link(child, parent) }
  rebuilt = linked_later.rebuilt()
  expect names.all(name => rebuilt.ranges(name).size == 1)
}

test "rebuilding a tree that was linked late gives each category one range" {
  var rng = random.new(5), names = List.filled_by(1000, name => name)
  rng.shuffle(edit names)
  var catalog = Catalog<Int, Int>.new()
  for name in names { catalog.add_category(name) }
  for name in 1..1000 { catalog.link(name, (name - 1) / 8) }
  expect range_counts(catalog).sum() > 2000
  expect range_counts(catalog.rebuilt()).all(count => count == 1)
}

// With 8 bits, the catalog is renumbered as it grows.
test "trees that are loaded from their paths, in any order, get one range for each category" (
  seed: u64,
) {
  var rng = random.new(seed), catalog = with_bits(each(8, 62))
  var paths: List<List<Int>> = [[0], [1], [2]]
  for name in 3..100 { paths.push(paths[rng.below(name)] + [name]) }
  rng.shuffle(edit paths)
  for path in paths { catalog.add_path(path) }
  expect catalog.categories().size == 100
  expect catalog.categories().all(name => catalog.ranges(name).size == 1)
}

fn expect_short_ranges(catalog: Catalog<Int, Int>) {
  for name in catalog.categories() {
    cross_linked = catalog.categories_under(name).count(each => catalog.parents(each).size > 1)
    expect catalog.ranges(name).size <= 1 + cross_linked
  }
}

// With 8 bits, the catalog is renumbered as it grows.
test "only a descendant with several parents costs a category another range" (seed: u64) {
  var rng = random.new(seed), catalog = with_bits(each(8, 62))
  catalog.add_category(0)
  for name in 1..100 {
    parent_count = if rng.below(10) == 0 { 3 } else { 1 }
    catalog.add_category(name, List.filled_by(parent_count, _ => rng.below(name)))
  }

  expect_short_ranges(catalog)
  expect_short_ranges(catalog.rebuilt())
}

// Two catalogs get the same edits, but one has each new category's parents shuffled. Removals free
// marks for reuse, and links make the catalogs differ from what their additions alone would give.
test "the order of a new category's parents is kept, and makes no difference to the ranges" (
  seed: u64,
) {
  var rng = random.new(seed), catalog = with_bits(each(7, 62))
  var twin = copy catalog
  for name in 0..40 {
    var parents = catalog.categories().filter(_ => rng.below(name) < 3)
    catalog.add_category(name, parents)
    rng.shuffle(edit parents)
    twin.add_category(name, parents)
    expect twin.parents(name) == parents

    change = random_edit(edit rng, name + 1)
    if change is not :add_category(_, _) | :add_path(_) | :rename_category(_, _) {
      _ = apply(edit catalog, change) catch _ {}
      _ = apply(edit twin, change) catch _ {}
    }

    expect range_counts(twin) == range_counts(catalog)
  }

  expect range_counts(twin.rebuilt()) == range_counts(catalog.rebuilt())
}

test "the order of the links that a catalog is made from makes no difference to the ranges" (
  seed: u64,
) {
  var rng = random.new(seed), names = List.filled_by(30, name => name)
  var links = List.filled_by(60, at => (1 + at / 2 % 29, rng.below(1 + at / 2 % 29)))
  rng.shuffle(edit names)
  catalog = Catalog<Int, Int>.of(names, links)
  rng.shuffle(edit links)
  expect range_counts(Catalog<Int, Int>.of(names, links)) == range_counts(catalog)
}

// Each of the wide category's children starts a branch, which grows until its numbers run out.
test "few new categories renumber, even under one that's deep and has many children" {
  wide = 45
  var catalog = chain(0, wide), parent = wide
  for name in wide + 1..50_000 {
    earlier = catalog.renumberings()
    catalog.add_category(name, [parent])
    parent = if catalog.renumberings() == earlier { name } else { wide }
  }

  expect catalog.renumberings() <= 50_000 / 8
}
