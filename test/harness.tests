// Makes the same edits to a catalog and to the model, and compares all that the two answer.
import random
import ../catalog { Catalog, Entry, gap_found_by, with_bits }
import ../core/numbering { Bits }
import ./edits { Edit, Outcome, apply }
import ./model { Model }

pub const tangle_size = 16

// Each category and entry has up to three parents, and some have none. With 5 bits, the gaps are
// tight too.
pub fn tangle(edit rng: random.Rng, bits: Bits) -> (Catalog<Int, Int>, Model) {
  var catalog = with_bits(bits), model = Model {}
  for name in 0..tangle_size {
    parents = List.filled_by(min(name, rng.below(4)), _ => rng.below(name))
    categories = List.filled_by(rng.below(4), _ => rng.below(name + 1))
    for change in [Edit.add_category(name, parents), :put(name, 1 << name, categories)] {
      expect apply(edit catalog, change) == apply_to_model(edit model, change)
    }
  }

  (catalog, model)
}

// The runs of random edits have only short paths. Some of these names are new, and some repeat.
pub fn random_path(edit rng: random.Rng) -> List<Int> {
  List.filled_by(rng.below(8), _ => rng.below(tangle_size + 8))
}

pub fn expect_same_outcome(edit catalog: Catalog<Int, Int>, edit model: Model, change: Edit) {
  before = copy catalog
  outcome = apply(edit catalog, change) catch problem { :refused(problem) }
  expected = apply_to_model(edit model, change) catch problem { :refused(problem) }

  // A merge's refusal may name any category that's between the two.
  if change is :merge_category(a, b) and outcome is :refused(:lies_between(third)) {
    expect expected is :refused(:lies_between(_)) and model.between(a, b).has(third)
  } else {
    expect outcome == expected
  }

  if outcome is :refused(_) { expect catalog == before }
  expect_no_needless_renumbering(before, catalog, change)
}

pub fn expect_same_categories(catalog: Catalog<Int, Int>, model: Model) {
  expect catalog.categories().sorted() == model.categories.sorted()
  for name in model.categories {
    under = model.under(name)
    expect catalog.categories_under(name).sorted() == under
    expect catalog.categories_under(name).map(each => catalog.number(each)).is_sorted()
    expect catalog.parents(name) == model.parents(name)
    expect catalog.children(name).sorted() == model.children(name).sorted()

    ranges = catalog.ranges(name)
    expect ranges.all(range => range.first <= range.last)
    for at in 1..ranges.size { expect ranges[at - 1].last + 1 < ranges[at].first }
    for other in model.categories {
      number = catalog.number(other)
      expect ranges.any(range => range.first <= number <= range.last) == under.has(other)
      expect catalog.is_under(other, name) == under.has(other)
    }
  }
}

pub fn expect_same_entries(catalog: Catalog<Int, Int>, model: Model, pool: Int) {
  expect catalog.size() == model.amounts.size
  expect pairs(catalog.all_entries()) == model.amounts.map((key, amount) => (key, amount)).sorted()
  for key in 0..pool {
    expect catalog.get(key) == model.amounts.get(key)
    expect catalog.categories_of(key) == model.amounts.get(key).map(_ => model.categories_of(key))
  }

  for name in model.categories {
    keys = model.keys_under(name)
    expect pairs(catalog.entries_under(name)) == keys.map(key => (key, model.amounts[key]))
    expect catalog.count(name) == keys.size
    expect catalog.total(name) == keys.sum(key => i128(model.amounts[key]))
    for key in 0..pool { expect catalog.is_entry_under(key, name) == keys.has(key) }
  }
}

pub fn pairs(listed: [Entry<Int>]) -> List<(Int, Int)> {
  listed.map(entry => (entry.key, entry.amount)).sorted()
}

pub fn range_counts(catalog: Catalog<Int, Int>) -> List<Int> {
  catalog.categories().sorted().map(name => catalog.ranges(name).size)
}

pub fn apply_to_model(edit model: Model, change: Edit) -> Outcome {
  match change {
    :add_category(name, parents) => model.add_category(name, parents)
    :add_path(path) => return :created(model.add_path(path))
    :link(child, parent) => return :answered(model.link(child, parent))
    :remove_category(name) => model.remove_category(name)
    :rename_category(name, new_name) => model.rename_category(name, new_name)
    :merge_category(name, survivor) => model.merge_category(name, survivor)
    :dissolve_category(name) => return :unfiled(model.dissolve_category(name))
    :remove_branch(name) => {
      (categories, keys) = model.remove_branch(name)
      return :removed(categories, keys)
    }
    :unlink(child, parent) => return :answered(model.unlink(child, parent))
    :put(key, amount, categories) => model.put(key, amount, categories)
    :remove(key) => return :had(model.remove(key))
    :set_amount(key, amount) => return :had(model.set_amount(key, amount))
    :file(key, category) => return :answered(model.file(key, category))
    :unfile(key, category) => return :answered(model.unfile(key, category))
  }

  :done
}

// Only a new category can renumber, and only if there was no spare number just below its place.
pub fn expect_no_needless_renumbering(
  before: Catalog<Int, Int>,
  after: Catalog<Int, Int>,
  change: Edit,
) {
  if after.renumberings() == before.renumberings() {
    kept = before.categories().filter(name => after.has_category(name))
    expect kept.all(name => after.number(name) == before.number(name))
    if change is :rename_category(name, new_name)
        and not kept.has(name)
        and before.has_category(name) {
      expect after.number(new_name) == before.number(name)
    }

    return
  }

  if change is :add_path(path) {
    expect after == with_path_by_hand(before, path)
    return
  }

  :add_category(name, _) = change else panic("only a new category needs a number")
  expect gap_found_by(name, before, after) == 0
}

// Adds a path a name at a time, and checks that no step renumbers without need.
fn with_path_by_hand(start: Catalog<Int, Int>, path: [Int]) -> Catalog<Int, Int> {
  var catalog = copy start
  for at, name in path {
    before = copy catalog
    change: Edit = match (catalog.has_category(name), at) {
      (true, 0) => continue
      (true, _) => :link(name, path[at - 1])
      (false, 0) => :add_category(name, [])
      (false, _) => :add_category(name, [path[at - 1]])
    }

    _ = apply(edit catalog, change)
    expect_no_needless_renumbering(before, catalog, change)
  }

  catalog
}
