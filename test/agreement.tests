// Compares catalogs of many shapes with the model, as they're edited at random.
import random
import ../catalog { Catalog, with_bits }
import ./edits { Edit, apply, random_edit }
import ./harness {
  apply_to_model, expect_no_needless_renumbering, expect_same_categories, expect_same_entries,
  expect_same_outcome, random_path, range_counts, tangle, tangle_size,
}
import ./model { Model }

// With 5 bits, there are so few numbers that gaps keep running out.
test "a catalog agrees with the model after every edit" (seed: u64) {
  var rng = random.new(seed), model = Model {}
  var catalog = with_bits(each(5, 62))
  pool = 3 + rng.below(10)
  for _ in 0..120 {
    expect_same_outcome(edit catalog, edit model, random_edit(edit rng, pool))
    expect_same_categories(catalog, model)
    expect_same_entries(catalog, model, pool)
  }

  expect_same_categories(catalog.rebuilt(), model)
  expect_same_entries(catalog.rebuilt(), model, pool)
}

// No proof covers the sort that `of` uses. About half of these sets of links have a loop.
test "a catalog is made from any links that have no loop, and keeps them all" (seed: u64) {
  var rng = random.new(seed), model = Model {}, names = List.filled_by(12, name => name)
  rng.shuffle(edit names)
  links = List.filled_by(rng.below(16), _ => (rng.below(12), rng.below(12)))
  for name in names { model.add_category(name, []) }
  for link in links { model.links.push_unique(link) }
  loops = links.filter(((child, parent)) => model.under(child).has(parent))

  catalog = Catalog<Int, Int>.of(names, links) catch problem {
    expect problem is :would_loop(child, parent) and loops.has((child, parent))
    return
  }

  expect loops.is_empty()
  expect_same_categories(catalog, model)
}

// Links that came late may have left fewer ranges than a fresh spanning tree gives, or more. With 5
// bits, the original has been renumbered.
test "a rebuilt catalog has all that the original did, and no more ranges in all" (seed: u64) {
  var rng = random.new(seed)
  var (catalog, model) = tangle(edit rng, each(5, 62))
  for _ in 0..12 {
    link = Edit.link(rng.below(tangle_size), rng.below(tangle_size))
    expect_same_outcome(edit catalog, edit model, link)

    rebuilt = catalog.rebuilt()
    expect range_counts(rebuilt).sum() <= range_counts(catalog).sum()
    expect rebuilt.renumberings() == 0
    expect_same_categories(rebuilt, model)
    expect_same_entries(rebuilt, model, tangle_size)
  }
}

// A chain uses up even 62 bits, and is then renumbered a part at a time.
test "renumbering a part of a deep catalog leaves its cross links and totals right" {
  var rng = random.new(7), catalog = Catalog<Int, Int>.new(), model = Model {}
  for name in 0..120 {
    // Every fourth category is at the top, and gains a child from the chain of all the others.
    parents: List<Int> = match name % 4 {
      0 => []
      1 => if name == 1 { [] } else { [name - 2, 4 * rng.below(name / 4)] }
      else => [name - 1]
    }

    for change in [
      Edit.add_category(name, parents),
      :put(name, name, [name, rng.below(name + 1)]),
    ] {
      before = copy catalog
      expect apply(edit catalog, change) == apply_to_model(edit model, change)
      expect_no_needless_renumbering(before, catalog, change)
    }
  }

  expect catalog.renumberings() > 1
  expect_same_categories(catalog, model)
  expect_same_entries(catalog, model, 120)
}

// The runs of random edits seldom leave an ancestor with several other routes into what it loses.
test "ranges stay exact as a tangle of links is taken apart" (seed: u64) {
  var rng = random.new(seed), catalog = Catalog<Int, Int>.new(), model = Model {}
  for name in 0..14 {
    parents = List.filled_by(min(name, 3), _ => rng.below(name))
    catalog.add_category(name, parents)
    model.add_category(name, parents)
  }

  var links = copy model.links
  rng.shuffle(edit links)
  for (child, parent) in links {
    expect catalog.unlink(child, parent) and model.unlink(child, parent)
    expect_same_categories(catalog, model)
  }
}

// It takes 6 bits to number all those names, and gaps still run out.
test "a tangle agrees with the model as paths are added to it" (seed: u64) {
  var rng = random.new(seed)
  var (catalog, model) = tangle(edit rng, each(6, 62))
  for _ in 0..20 {
    expect_same_outcome(edit catalog, edit model, :add_path(random_path(edit rng)))
    expect_same_categories(catalog, model)
  }

  expect_same_entries(catalog, model, tangle_size)
}

// The runs of random edits seldom reorganize a category that has much above it or beneath it.
test "a tangle agrees with the model as it's reorganized away" (seed: u64) {
  var rng = random.new(seed)
  var (catalog, model) = tangle(edit rng, each(5, 62))
  while rng.choice(model.categories) is some(name) {
    other = model.categories[rng.below(model.categories.size)]
    change: Edit = match rng.below(4) {
      0 => :dissolve_category(name)
      1 => :remove_branch(name)
      else => :merge_category(name, other)
    }

    expect_same_outcome(edit catalog, edit model, change)
    expect_same_categories(catalog, model)
    expect_same_entries(catalog, model, tangle_size)
  }
}

// Over eight parents are searched another way, which the runs of random edits never reach.
test "categories with many parents agree with the model as those are taken away" (seed: u64) {
  var rng = random.new(seed)
  var (catalog, model) = tangle(edit rng, 62)
  for name in tangle_size..tangle_size + 3 {
    var parents = model.categories.filter(_ => rng.below(4) > 0)
    rng.shuffle(edit parents)
    expect_same_outcome(edit catalog, edit model, :add_category(name, parents))
    expect_same_outcome(edit catalog, edit model, :put(name - tangle_size, 1, parents))
  }

  for _ in 0..8 {
    (name, wide) = (rng.below(tangle_size), tangle_size + rng.below(3))
    change: Edit = match rng.below(5) {
      0 => :unlink(wide, name)
      1 => :unlink(name, model.parents(name).first() else wide)
      2 => :merge_category(name, wide)
      3 => :dissolve_category(name)
      else => :remove_branch(name)
    }

    expect_same_outcome(edit catalog, edit model, change)
    expect_same_categories(catalog, model)
  }

  expect_same_entries(catalog, model, tangle_size)
}

// Links that came late scatter a branch's numbers among those of the categories that stay. New
// categories then take the marks and numbers that it gave up.
test "any branch can be removed, wherever its numbers are" (seed: u64) {
  var rng = random.new(seed)
  var (whole, whole_model) = tangle(edit rng, 5)
  for _ in 0..12 {
    (child, parent) = (rng.below(tangle_size), rng.below(tangle_size))
    if whole.parents(child).first() is some(first) {
      expect_same_outcome(edit whole, edit whole_model, :unlink(child, first))
    }

    expect_same_outcome(edit whole, edit whole_model, :link(child, parent))
  }

  for name in 0..tangle_size {
    var catalog = copy whole, model = copy whole_model
    expect_same_outcome(edit catalog, edit model, :remove_branch(name))
    for each in 0..tangle_size {
      expect_same_outcome(edit catalog, edit model, :add_category(each, [rng.below(tangle_size)]))
    }

    expect_same_categories(catalog, model)
    expect_same_entries(catalog, model, tangle_size)
  }
}
