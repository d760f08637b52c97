import random
import ./core/numbering { Bits }
import ./model { Model }
import ./test/edits { Edit, Outcome, apply, random_edit }

fn groceries() -> Catalog<Text, Text> {
  var catalog = Catalog<Text, Text>.new()
  catalog.add_category("food")
  catalog.add_category("fruit", ["food"])
  catalog.add_category("salad", ["food"])
  catalog.add_category("tomatoes", ["fruit", "salad"])
  catalog
}

// The names from p1 to p9, say.
fn numbered(prefix: Str, count: Size) -> List<Text> {
  List.filled_by(count, at => "{prefix}{at + 1}")
}

// The categories from `first` to `last`, each under the one before it.
pub fn chain(first: Int, last: Int) -> Catalog<Int, Int> fails Problem<Int> {
  var catalog = Catalog<Int, Int>.new()
  catalog.add_category(first)
  for name in first + 1..=last { catalog.add_category(name, [name - 1]) }
  catalog
}

test "a category is under each of its parents, and is listed once" {
  catalog = groceries()
  expect catalog.is_under("tomatoes", "fruit") and catalog.is_under("tomatoes", "salad")
  expect not catalog.is_under("fruit", "salad") and not catalog.is_under("food", "fruit")
  expect catalog.categories_under("food") == ["fruit", "tomatoes", "salad", "food"]
  expect catalog.parents("tomatoes") == ["fruit", "salad"]
}

test "an entry that's reached by several routes is listed and counted once" {
  var catalog = groceries()
  catalog.put("roma", 3, ["tomatoes"])
  catalog.put("avocado", 20, ["fruit", "salad"])
  catalog.put("lettuce", 100, ["salad", "food", "salad"])
  expect catalog.total("fruit") == 23 and catalog.total("salad") == 123
  expect catalog.total("food") == 123 and catalog.count("food") == 3
  expect catalog.entries_under("food").map(entry => entry.key).sorted()
    == ["avocado", "lettuce", "roma"]
}

test "an entry that leaves its first category still counts under the others" {
  var catalog = groceries()
  catalog.put("avocado", 20, ["fruit"])
  expect catalog.file("avocado", "salad") and catalog.unfile("avocado", "fruit")
  expect catalog.set_amount("avocado", 25) == 20
  expect catalog.total("fruit") == 0
    and catalog.total("salad") == 25
    and catalog.total("food") == 25
  expect catalog.unfile("avocado", "salad")
  expect catalog.count("food") == 0 and catalog.get("avocado") == 25
}

test "a put replaces an entry's amount and all of its categories, unless it's refused" {
  var catalog = groceries()
  catalog.put("roma", 30, ["tomatoes"])
  expect catalog.put("roma", 99, ["fruit", "seeds", "nuts"]) fails :unknown_category("seeds")
  expect catalog.get("roma") == 30 and catalog.categories_of("roma") == ["tomatoes"]

  catalog.put("roma", 99, [])
  expect catalog.get("roma") == 99 and catalog.total("food") == 0 and catalog.count("food") == 0
  expect catalog.remove_category("tomatoes") succeeds
}

test "entries whose amounts come to nothing are still there" {
  var catalog = groceries()
  catalog.put("roma", 30, ["tomatoes"])
  catalog.put("gift", 5, ["fruit"])
  catalog.put("refund", -5, ["fruit"])
  catalog.put("sample", 0, ["salad"])
  catalog.remove("roma")
  expect catalog.total("fruit") == 0 and catalog.count("fruit") == 2
  expect catalog.total("salad") == 0 and catalog.count("salad") == 1
  expect catalog.entries_under("food").map(entry => entry.key).sorted()
    == ["gift", "refund", "sample"]

  catalog.remove_category("tomatoes")
  expect catalog.remove_category("fruit") fails :not_empty("fruit")
  expect catalog.remove_category("salad") fails :not_empty("salad")
}

test "after an unlink, a category keeps just what it still reaches another way" {
  var catalog = groceries()
  catalog.add_category("cherry", ["tomatoes"])
  catalog.add_category("plum", ["tomatoes", "fruit"])
  expect catalog.unlink("tomatoes", "fruit") and not catalog.unlink("tomatoes", "fruit")
  expect catalog.categories_under("fruit") == ["fruit", "plum"]
  expect catalog.categories_under("food").size == 6
  expect catalog.unlink("tomatoes", "salad")
  expect catalog.categories_under("food") == ["fruit", "plum", "salad", "food"]
  expect catalog.link("fruit", "cherry")
}

test "only an empty category can be removed" {
  var catalog = groceries()
  catalog.put("roma", 3, ["food", "tomatoes"])
  expect catalog.remove_category("fruit") fails :not_empty("fruit")
  expect catalog.remove_category("tomatoes") fails :not_empty("tomatoes")
  catalog.unfile("roma", "tomatoes")
  catalog.remove_category("tomatoes")
  expect catalog.categories_under("salad") == ["salad"] and catalog.children("fruit").is_empty()
}

test "a steady turnover of categories uses up neither numbers nor memory" {
  var catalog = groceries()
  for _ in 0..1000 {
    catalog.add_category("offers", ["fruit", "salad"])
    catalog.remove_category("offers")
  }

  expect catalog.renumberings() == 0 and catalog.names.size == 7
  expect catalog.ranges("fruit") == groceries().ranges("fruit")
  expect catalog.ranges("salad") == groceries().ranges("salad")
}

// Each of the wide category's children starts a branch, which grows until its numbers run out.
test "few new categories renumber, even under one that's deep and has many children" {
  wide = 45
  var catalog = chain(0, wide), parent = wide
  for name in wide + 1..50_000 {
    earlier = catalog.renumberings()
    catalog.add_category(name, [parent])
    parent = if catalog.renumberings() == earlier { name } else { wide }
  }

  expect catalog.renumberings() <= 50_000 / 8
}

test "a tree that's given in any order gets one range for each category" (seed: u64) {
  var rng = random.new(seed)
  var names = List.filled_by(60, name => name)
  var links = List.filled_by(59, at => (at + 1, rng.below(at + 1)))
  rng.shuffle(edit names)
  rng.shuffle(edit links)
  at_once = Catalog<Int, Int>.of(names, links)
  expect names.all(name => at_once.ranges(name).size == 1)

  var linked_later = Catalog<Int, Int>.of(names, [])
  for (child, parent) in links { linked_later.link(child, parent) }
  rebuilt = linked_later.rebuilt()
  expect names.all(name => rebuilt.ranges(name).size == 1)
}

test "rebuilding a tree that was linked late gives each category one range" {
  var rng = random.new(5), names = List.filled_by(1000, name => name)
  rng.shuffle(edit names)
  var catalog = Catalog<Int, Int>.new()
  for name in names { catalog.add_category(name) }
  for name in 1..1000 { catalog.link(name, (name - 1) / 8) }
  expect range_counts(catalog).sum() > 2000
  expect range_counts(catalog.rebuilt()).all(count => count == 1)
}

// So x keeps two ranges, though nothing under it has several parents.
test "a rebuilt catalog keeps the old numbers if fresh ones would take more ranges" {
  var catalog = Catalog<Text, Text>.new()
  for name in ["x", "y", "z"] { catalog.add_category(name) }
  catalog.link("z", "x")
  catalog.add_category("short")
  catalog.add_path(numbered("a", 5))
  leaves = numbered("l", 8)
  for at, leaf in leaves {
    catalog.add_category(leaf, if at % 2 == 0 { ["a5"] } else { ["short"] })
  }

  for at in 0..leaves.size by 2 { catalog.link(leaves[at], "short") }
  catalog.add_path(numbered("b", 6) + ["short"])
  expect catalog.categories().sum(name => catalog.ranges(name).size) == 30
  expect catalog.ranges("x").size == 2

  rebuilt = catalog.rebuilt()
  for name in catalog.categories() {
    expect rebuilt.number(name) == catalog.number(name)
      and rebuilt.ranges(name) == catalog.ranges(name)
  }
}

// With 8 bits, the catalog is renumbered as it grows.
test "trees that are loaded from their paths, in any order, get one range for each category" (
  seed: u64,
) {
  var rng = random.new(seed), catalog = Catalog<Int, Int> { hierarchy: Hierarchy.new(each(8, 62)) }
  var paths: List<List<Int>> = [[0], [1], [2]]
  for name in 3..100 { paths.push(paths[rng.below(name)] + [name]) }
  rng.shuffle(edit paths)
  for path in paths { catalog.add_path(path) }
  expect catalog.categories().size == 100
  expect catalog.categories().all(name => catalog.ranges(name).size == 1)
}

fn expect_short_ranges(catalog: Catalog<Int, Int>) {
  for name in catalog.categories() {
    cross_linked = catalog.categories_under(name).count(each => catalog.parents(each).size > 1)
    expect catalog.ranges(name).size <= 1 + cross_linked
  }
}

// With 8 bits, the catalog is renumbered as it grows.
test "only a descendant with several parents costs a category another range" (seed: u64) {
  var rng = random.new(seed), catalog = Catalog<Int, Int> { hierarchy: Hierarchy.new(each(8, 62)) }
  catalog.add_category(0)
  for name in 1..100 {
    parent_count = if rng.below(10) == 0 { 3 } else { 1 }
    catalog.add_category(name, List.filled_by(parent_count, _ => rng.below(name)))
  }

  expect_short_ranges(catalog)
  expect_short_ranges(catalog.rebuilt())
}

fn range_counts(catalog: Catalog<Int, Int>) -> List<Int> {
  catalog.categories().sorted().map(name => catalog.ranges(name).size)
}

// Two catalogs get the same edits, but one has each new category's parents shuffled. Removals free
// marks for reuse, and links make the catalogs differ from what their additions alone would give.
test "the order of a new category's parents is kept, and makes no difference to the ranges" (
  seed: u64,
) {
  var rng = random.new(seed), catalog = Catalog<Int, Int> { hierarchy: Hierarchy.new(each(7, 62)) }
  var twin = copy catalog
  for name in 0..40 {
    var parents = catalog.categories().filter(_ => rng.below(name) < 3)
    catalog.add_category(name, parents)
    rng.shuffle(edit parents)
    twin.add_category(name, parents)
    expect twin.parents(name) == parents

    change = random_edit(edit rng, name + 1)
    if change is not :add_category(_, _) | :add_path(_) | :rename_category(_, _) {
      _ = apply(edit catalog, change) catch _ {}
      _ = apply(edit twin, change) catch _ {}
    }

    expect range_counts(twin) == range_counts(catalog)
  }

  expect range_counts(twin.rebuilt()) == range_counts(catalog.rebuilt())
}

test "the order of the links that a catalog is made from makes no difference to the ranges" (
  seed: u64,
) {
  var rng = random.new(seed), names = List.filled_by(30, name => name)
  var links = List.filled_by(60, at => (1 + at / 2 % 29, rng.below(1 + at / 2 % 29)))
  rng.shuffle(edit names)
  catalog = Catalog<Int, Int>.of(names, links)
  rng.shuffle(edit links)
  expect range_counts(Catalog<Int, Int>.of(names, links)) == range_counts(catalog)
}

test "a catalog isn't made from links that are wrong" {
  expect Catalog<Int, Int>.of([1, 2, 1], []) fails :duplicate_category(1)
  expect Catalog<Int, Int>.of([1, 2], [each((3, 1), (1, 3))]) fails :unknown_category(3)
  expect Catalog<Int, Int>.of([1, 2], [(2, 2)]) fails :would_loop(2, 2)
  expect Catalog<Int, Int>.of([1, 2, 3, 4], [(4, 1), (1, 2), (2, 3), (3, 1)]) fails :would_loop(
    1,
    2,
  )
  expect Catalog<Int, Int>.of([1, 2], [(2, 1), (2, 1)]).parents(2) == [1]
  expect Catalog<Int, Int>.of([], []).categories().is_empty()
}

test "a total is exact beyond the range of an Int" {
  amount = each(Int.min_value(), Int.max_value())
  var catalog = groceries()
  for key in ["a", "b", "c"] { catalog.put(key, amount, ["fruit", "salad"]) }
  expect catalog.total("fruit") == 3 * i128(amount) and catalog.total("salad") == 3 * i128(amount)
  expect catalog.remove("a") == amount and catalog.total("food") == 2 * i128(amount)
}

// The proofs are only checked for Int and Text. A name that's none mustn't pass for a missing one.
test "names and keys can be optionals and tuples" {
  var catalog = Catalog<Int?, (Int, Text)>.new()
  catalog.add_category(none)
  catalog.add_category(1, [none])
  catalog.put((0, ""), 5, [1, none])
  rebuilt = catalog.rebuilt()
  expect rebuilt.parents(1) == [none] and rebuilt.categories_under(none) == [1, none]
  expect rebuilt.categories_of((0, "")) == [1, none] and rebuilt.total(none) == 5
}

test "a refusal says what was wrong" {
  var catalog = groceries()
  expect catalog.link("food", "tomatoes") fails :would_loop("food", "tomatoes")
  expect catalog.add_category("fruit") fails :duplicate_category("fruit")
  expect catalog.add_category("nuts", ["food", "seeds"]) fails :unknown_category("seeds")
  expect not catalog.has_category("nuts")
}

test "of a call's faults, a name that's taken comes first, and an unknown entry last" {
  var catalog = groceries()
  catalog.put("roma", 30, ["tomatoes"])
  expect catalog.add_category("fruit", ["seeds"]) fails :duplicate_category("fruit")
  expect catalog.add_category("nuts", ["nuts"]) fails :unknown_category("nuts")
  expect catalog.file("kiwi", "seeds") fails :unknown_category("seeds")
  expect catalog.unfile("kiwi", "seeds") fails :unknown_category("seeds")
  expect catalog.file("kiwi", "fruit") fails :unknown_entry
  expect not catalog.is_entry_under("kiwi", "fruit")
  expect catalog.is_entry_under("kiwi", "seeds") fails :unknown_category("seeds")
}

fn message(problem: Problem<Text>) -> Text { "{problem}" }

test message {
  :unknown_category("nuts")    => "there's no category nuts"
  :duplicate_category("fruit") => "there's already a category fruit"
  :would_loop("food", "fruit") => "putting food under fruit would form a loop"
  :not_empty("fruit")          => "the category fruit still has children or entries"
  :unknown_entry               => "there's no entry with that key"
  :lies_between("fruit")       => "merging would form a loop through fruit, which is between the two"
  :merged_into_itself("fruit") => "the category fruit can't be merged into itself"
}

// Reorganizing. These cases all start from the same catalog.

fn market() -> Catalog<Text, Text> {
  var catalog = Catalog<Text, Text>.new()
  catalog.add_category("food")
  catalog.add_category("sale")
  catalog.add_category("fruit", ["food"])
  catalog.add_category("salad", ["food"])
  catalog.add_category("veg", ["food", "sale"])
  catalog.add_category("tomatoes", ["salad", "fruit"])
  catalog.add_category("greens", ["salad"])
  catalog.add_category("cherry", ["tomatoes"])
  catalog.put("roma", 30, ["tomatoes"])
  catalog.put("avocado", 8, ["salad", "fruit"])
  catalog.put("lettuce", 15, ["greens"])
  catalog.put("crouton", 2, ["salad"])
  catalog.put("leek", 4, ["veg"])
  catalog.put("sungold", 100, ["cherry"])
  catalog.put("voucher", 50, ["sale"])
  catalog.put("spare", 7, [])
  catalog
}

fn expect_market_entries_and_numbers(catalog: Catalog<Text, Text>) {
  before = market()
  expect catalog.size() == 8 and catalog.renumberings() == before.renumberings()
  expect before.all_entries().all(entry => catalog.get(entry.key) == entry.amount)
  for name in catalog.categories().filter(name => before.has_category(name)) {
    expect catalog.number(name) == before.number(name)
  }
}

test "the market's totals count each entry once" {
  catalog = market()
  names = ["food", "sale", "fruit", "salad", "veg", "tomatoes", "greens", "cherry"]
  expect names.map(name => catalog.total(name)) == [159, 54, 138, 155, 4, 130, 15, 100]
}

test "a renamed category keeps its number, links and entries, and frees its old name" {
  var catalog = market()
  catalog.rename_category("salad", "salads")
  expect catalog.number("salads") == market().number("salad") and catalog.total("salads") == 155
  expect catalog.parents("tomatoes") == ["salads", "fruit"]
  expect catalog.categories_of("avocado") == ["salads", "fruit"]
  expect_market_entries_and_numbers(catalog)

  catalog.add_category("salad")
  expect catalog.total("salad") == 0
}

test "a category can be renamed to its own name, but not to another's" {
  var catalog = market()
  expect catalog.rename_category("fruit", "veg") fails :duplicate_category("veg")
  expect catalog.rename_category("nuts", each("seeds", "nuts", "veg")) fails :unknown_category(
    "nuts"
  )
  catalog.rename_category("fruit", "fruit")
  expect catalog == market() and catalog.categories() == market().categories()
}

test "a merge's survivor gains the other's entries, and its parents after its own" {
  var catalog = market()
  catalog.merge_category("veg", "salad")
  expect catalog.total("veg") fails :unknown_category("veg")
  expect catalog.parents("salad") == ["food", "sale"] and catalog.categories_of("leek") == ["salad"]
  expect ["salad", "sale", "food"].map(name => catalog.total(name)) == [159, 209, 159]
  expect_market_entries_and_numbers(catalog)
}

test "what was under both merged categories is under the survivor once" {
  var catalog = market()
  catalog.merge_category("salad", "fruit")
  expect catalog.parents("tomatoes") == ["fruit"] and catalog.parents("greens") == ["fruit"]
  expect catalog.categories_of("avocado") == ["fruit"]
  expect catalog.total("fruit") == 155 and catalog.count("fruit") == 5
  expect_market_entries_and_numbers(catalog)
}

test "a category can be merged into its parent" {
  var catalog = market()
  catalog.merge_category("tomatoes", "salad")
  expect catalog.parents("salad") == ["food", "fruit"]
  expect catalog.parents("cherry") == ["salad"] and catalog.categories_of("roma") == ["salad"]
  expect catalog.total("salad") == 155 and catalog.total("fruit") == 155
  expect_market_entries_and_numbers(catalog)
}

test "a category can be merged into its child" {
  var catalog = market()
  catalog.merge_category("salad", "greens")
  expect catalog.parents("greens") == ["food"] and catalog.total("greens") == 155
  expect catalog.parents("tomatoes") == ["greens", "fruit"]
  expect catalog.categories_of("avocado") == ["greens", "fruit"]
  expect_market_entries_and_numbers(catalog)
}

test "a merge is refused if a third category is between the two, even if they're linked" {
  var catalog = market()
  if each(false, true) { catalog.link("cherry", "salad") }
  before = copy catalog
  expect catalog.merge_category("cherry", "salad") fails :lies_between("tomatoes")
  expect catalog.merge_category("salad", "cherry") fails :lies_between("tomatoes")
  expect catalog == before
}

test "a merge needs two categories" {
  var catalog = market()
  expect catalog.merge_category("veg", "veg") fails :merged_into_itself("veg")
  expect catalog.merge_category("nuts", each("veg", "nuts")) fails :unknown_category("nuts")
  expect catalog.merge_category("veg", "nuts") fails :unknown_category("nuts")
  expect catalog == market()
}

fn expect_market_totals(catalog: Catalog<Text, Text>) {
  before = market()
  expect catalog.categories().all(name => catalog.total(name) == before.total(name))
}

test "a dissolved category's children and entries pass to all of its parents" {
  var catalog = market()
  expect catalog.dissolve_category("tomatoes").is_empty() and not catalog.has_category("tomatoes")
  expect catalog.parents("cherry") == ["salad", "fruit"]
  expect catalog.categories_of("roma") == ["salad", "fruit"]
  expect_market_totals(catalog)
  expect_market_entries_and_numbers(catalog)
}

test "a dissolved category's parent takes its place, even where it's reached already" {
  var catalog = market()
  catalog.dissolve_category("salad")
  expect catalog.parents("tomatoes") == ["food", "fruit"]
  expect catalog.categories_of("avocado") == ["food", "fruit"]
  expect catalog.parents("greens") == ["food"] and catalog.categories_of("crouton") == ["food"]
  expect_market_totals(catalog)
  expect_market_entries_and_numbers(catalog)
}

test "dissolving a category that has no parents reports the entries that it leaves with none" {
  var catalog = market()
  expect catalog.dissolve_category("sale") == ["voucher"]
  expect catalog.parents("veg") == ["food"] and catalog.total("food") == 159
  expect catalog.categories_of("voucher") == [] and catalog.get("voucher") == 50
  expect_market_entries_and_numbers(catalog)
}

// With over 64 heirs, a list is built again rather than changed in place.
test "a dissolved category's many parents take its place in order, and the earlier of a repeat stays" {
  var catalog = Catalog<Text, Text>.new()
  tops = numbered("p", 70)
  for name in tops { catalog.add_category(name) }
  catalog.add_category("hub", tops)
  catalog.add_category("kid", ["p70", "hub", "p2"])
  catalog.put("k", 5, ["p70", "hub", "p2"])

  expect catalog.dissolve_category("hub").is_empty()
  expected = tops[69..] + tops[..69]
  expect catalog.parents("kid") == expected and catalog.categories_of("k") == expected
  expect tops.all(name => catalog.total(name) == 5)
}

test "removing a branch spares a descendant that has another parent" {
  var catalog = market()
  removal = catalog.remove_branch("salad")
  expect removal.categories.sorted() == ["greens", "salad"]
  expect removal.unfiled.sorted() == ["crouton", "lettuce"]
  expect catalog.parents("tomatoes") == ["fruit"] and catalog.categories_of("avocado") == ["fruit"]
  expect catalog.parents("cherry") == ["tomatoes"]
  expect catalog.total("food") == 142 and catalog.total("fruit") == 138
  expect_market_entries_and_numbers(catalog)
}

test "removing a branch takes a descendant whose parents all go" {
  var catalog = market()
  catalog.link("cherry", "sale")
  removal = catalog.remove_branch("food")
  expect removal.categories.sorted() == ["food", "fruit", "greens", "salad", "tomatoes"]
  expect removal.unfiled.sorted() == ["avocado", "crouton", "lettuce", "roma"]
  expect catalog.parents("veg") == ["sale"] and catalog.parents("cherry") == ["sale"]
  expect catalog.total("sale") == 154 and catalog.count("sale") == 3
  expect_market_entries_and_numbers(catalog)
}

// With 14, the branch is just small enough to go a category at a time.
test "a branch of any size leaves what stays in its order" {
  var catalog = Catalog<Text, Text>.new()
  children = numbered("c", each(14, 15, 100))
  catalog.add_category("shop")
  catalog.add_category("old", ["shop"])
  catalog.add_category("keep", ["shop"])
  for name in children { catalog.add_category(name, ["old"]) }
  catalog.add_category("both", ["c1", "keep", "c2", "shop"])
  catalog.put("a", 1, ["c1", "both", "keep"])
  catalog.put("b", 10, ["c2", "old"])
  catalog.put("c", 100, ["both"])

  removal = catalog.remove_branch("old")
  expect removal.categories.sorted() == (children + ["old"]).sorted() and removal.unfiled == ["b"]
  expect catalog.parents("both") == ["keep", "shop"]
    and catalog.categories_of("a") == ["both", "keep"]
  expect catalog.get("b") == 10 and catalog.total("shop") == 101 and catalog.count("shop") == 2
}

test "an unknown category can't be dissolved, or removed as a branch" {
  var catalog = market()
  expect catalog.dissolve_category("nuts") fails :unknown_category("nuts")
  expect catalog.remove_branch("nuts") fails :unknown_category("nuts")
  expect catalog == market()
}

// Adding a path.

test "a path creates the categories that are missing, and a second time changes nothing" {
  var catalog = market()
  path: List<Text> = ["food", "fruit", "citrus", "lemons"]
  expect catalog.add_path(path) == ["citrus", "lemons"]
  expect catalog.parents("citrus") == ["fruit"] and catalog.parents("lemons") == ["citrus"]
  catalog.put("meyer", 6, ["lemons"])
  expect catalog.total("fruit") == 144 and catalog.total("food") == 165

  before = copy catalog
  expect catalog.add_path(path).is_empty() and catalog == before
}

test "a path's first name gains no parent" {
  var catalog = market()
  expect catalog.add_path(["drinks", "juice"]) == ["drinks", "juice"]
  expect catalog.parents("drinks").is_empty() and catalog.parents("juice") == ["drinks"]
  expect catalog.add_path(["toys"]) == ["toys"] and catalog.parents("toys").is_empty()

  before = copy catalog
  expect catalog.add_path(["tomatoes"]).is_empty() and catalog == before
  expect catalog.add_path([]).is_empty() and catalog == before
}

test "a category on a path gains its new parent after those that it has" {
  var catalog = market()
  expect catalog.add_path(["food", "veg", "tomatoes"]).is_empty()
  expect catalog.parents("tomatoes") == ["salad", "fruit", "veg"]
  expect catalog.parents("veg") == ["food", "sale"]
  expect ["veg", "sale", "food"].map(name => catalog.total(name)) == [134, 184, 159]
  expect catalog.count("food") == 6
}

test "a path can put a new category above one that's there" {
  var catalog = market()
  expect catalog.add_path(["sale", "summer", "salad", "herbs"]) == ["summer", "herbs"]
  expect catalog.parents("summer") == ["sale"] and catalog.parents("herbs") == ["salad"]
  expect catalog.parents("salad") == ["food", "summer"]
  expect ["summer", "herbs", "sale"].map(name => catalog.total(name)) == [155, 0, 209]
  expect catalog.count("sale") == 7
}

test "a path links a category to an ancestor that it reaches already" {
  var catalog = market()
  expect catalog.add_path(["shop", "food", "cherry"]) == ["shop"]
  expect catalog.parents("food") == ["shop"] and catalog.parents("cherry") == ["tomatoes", "food"]
  expect catalog.total("shop") == 159 and catalog.count("shop") == 6
}

test "a path creates a name that a rename has freed" {
  var catalog = market()
  catalog.rename_category("greens", "leaves")
  expect catalog.add_path(["salad", "greens"]) == ["greens"]
  expect catalog.parents("greens") == ["salad"] and catalog.total("greens") == 0
  expect catalog.parents("salad") == ["food"] and catalog.total("leaves") == 15
}

fn refusal_of_path(path: [Text]) -> Problem<Text>? {
  var catalog = market()
  _ = catalog.add_path(path) catch problem {
    expect catalog == market()
    return problem
  }

  none
}

// In the second and third, no link would form a loop without the ones before it.
test refusal_of_path {
  ["shop", "cherry", "food"]              => :would_loop("food", "cherry")
  ["tomatoes", "heirloom", "fruit"]       => :would_loop("fruit", "heirloom")
  ["cherry", "sale", "veg", "salad"]      => :would_loop("salad", "veg")
  ["food", "fruit", "citrus", "food"]     => :would_loop("food", "citrus")
  ["food", "food"]                        => :would_loop("food", "food")
  ["toys", "toys"]                        => :would_loop("toys", "toys")
  ["toys", "games", "toys", "games"]      => :would_loop("toys", "games")
  ["greens", "veg", "tomatoes", "cherry"] => none
}

test "a name means the same category in every path, and of two that conflict the earlier stays" {
  var catalog = Catalog<Text, Text>.new()
  expect catalog.add_path(["books", "books", "poetry"]) fails :would_loop("books", "books")
  expect catalog.categories().is_empty()

  expect catalog.add_path(["men", "shoes", "boots"]) == ["men", "shoes", "boots"]
  expect catalog.add_path(["women", "shoes", "heels"]) == ["women", "heels"]
  expect catalog.is_under("heels", "men")

  expect catalog.add_path(["food", "", "fruit"]) == ["food", "", "fruit"]
  expect catalog.add_path(["toys", "", "cars"]) == ["toys", "cars"]
  expect catalog.is_under("cars", "food")

  catalog.add_path(["a", "b", "c"])
  expect catalog.add_path(["a", "c", "b"]) fails :would_loop("b", "c")
  expect catalog.parents("b") == ["a"] and catalog.parents("c") == ["b"]
}

fn apply_to_model(edit model: Model, change: Edit) -> Outcome {
  match change {
    :add_category(name, parents) => model.add_category(name, parents)
    :add_path(path) => return :created(model.add_path(path))
    :link(child, parent) => return :answered(model.link(child, parent))
    :remove_category(name) => model.remove_category(name)
    :rename_category(name, new_name) => model.rename_category(name, new_name)
    :merge_category(name, survivor) => model.merge_category(name, survivor)
    :dissolve_category(name) => return :unfiled(model.dissolve_category(name))
    :remove_branch(name) => {
      (categories, keys) = model.remove_branch(name)
      return :removed(categories, keys)
    }
    :unlink(child, parent) => return :answered(model.unlink(child, parent))
    :put(key, amount, categories) => model.put(key, amount, categories)
    :remove(key) => return :had(model.remove(key))
    :set_amount(key, amount) => return :had(model.set_amount(key, amount))
    :file(key, category) => return :answered(model.file(key, category))
    :unfile(key, category) => return :answered(model.unfile(key, category))
  }

  :done
}

fn expect_same_outcome(edit catalog: Catalog<Int, Int>, edit model: Model, change: Edit) {
  before = copy catalog
  outcome = apply(edit catalog, change) catch problem { :refused(problem) }
  expected = apply_to_model(edit model, change) catch problem { :refused(problem) }

  // A merge's refusal may name any category that's between the two.
  if change is :merge_category(a, b) and outcome is :refused(:lies_between(third)) {
    expect expected is :refused(:lies_between(_)) and model.between(a, b).has(third)
  } else {
    expect outcome == expected
  }

  if outcome is :refused(_) { expect catalog == before }
  expect_no_needless_renumbering(before, catalog, change)
}

fn expect_same_categories(catalog: Catalog<Int, Int>, model: Model) {
  expect catalog.categories().sorted() == model.categories.sorted()
  for name in model.categories {
    under = model.under(name)
    expect catalog.categories_under(name).sorted() == under
    expect catalog.categories_under(name).map(each => catalog.number(each)).is_sorted()
    expect catalog.parents(name) == model.parents(name)
    expect catalog.children(name).sorted() == model.children(name).sorted()

    ranges = catalog.ranges(name)
    expect ranges.all(range => range.first <= range.last)
    for at in 1..ranges.size { expect ranges[at - 1].last + 1 < ranges[at].first }
    for other in model.categories {
      number = catalog.number(other)
      expect ranges.any(range => range.first <= number <= range.last) == under.has(other)
      expect catalog.is_under(other, name) == under.has(other)
    }
  }
}

fn expect_same_entries(catalog: Catalog<Int, Int>, model: Model, pool: Int) {
  expect catalog.size() == model.amounts.size
  expect pairs(catalog.all_entries()) == model.amounts.map((key, amount) => (key, amount)).sorted()
  for key in 0..pool {
    expect catalog.get(key) == model.amounts.get(key)
    expect catalog.categories_of(key) == model.amounts.get(key).map(_ => model.categories_of(key))
  }

  for name in model.categories {
    keys = model.keys_under(name)
    expect pairs(catalog.entries_under(name)) == keys.map(key => (key, model.amounts[key]))
    expect catalog.count(name) == keys.size
    expect catalog.total(name) == keys.sum(key => i128(model.amounts[key]))
    for key in 0..pool { expect catalog.is_entry_under(key, name) == keys.has(key) }
  }
}

fn pairs(listed: [Entry<Int>]) -> List<(Int, Int)> {
  listed.map(entry => (entry.key, entry.amount)).sorted()
}

// Only a new category can renumber, and only if there was no spare number just below its place.
fn expect_no_needless_renumbering(
  before: Catalog<Int, Int>,
  after: Catalog<Int, Int>,
  change: Edit,
) {
  if after.renumberings() == before.renumberings() {
    kept = before.categories().filter(name => after.has_category(name))
    expect kept.all(name => after.number(name) == before.number(name))
    if change is :rename_category(name, new_name)
        and not kept.has(name)
        and before.has_category(name) {
      expect after.number(new_name) == before.number(name)
    }

    return
  }

  if change is :add_path(path) {
    expect after == with_path_by_hand(before, path)
    return
  }

  :add_category(name, _) = change else panic("only a new category needs a number")
  next = after.hierarchy.numbering.next(after.mark_of(name))
  expect before.hierarchy.numbering.gap(next) == 0
}

// Adds a path a name at a time, and checks that no step renumbers without need.
fn with_path_by_hand(start: Catalog<Int, Int>, path: [Int]) -> Catalog<Int, Int> {
  var catalog = copy start
  for at, name in path {
    before = copy catalog
    change: Edit = match (catalog.has_category(name), at) {
      (true, 0) => continue
      (true, _) => :link(name, path[at - 1])
      (false, 0) => :add_category(name, [])
      (false, _) => :add_category(name, [path[at - 1]])
    }

    _ = apply(edit catalog, change)
    expect_no_needless_renumbering(before, catalog, change)
  }

  catalog
}

// With 5 bits, there are so few numbers that gaps keep running out.
test "a catalog agrees with the model after every edit" (seed: u64) {
  var rng = random.new(seed), model = Model {}
  var catalog = Catalog<Int, Int> { hierarchy: Hierarchy.new(each(5, 62)) }
  pool = 3 + rng.below(10)
  for _ in 0..120 {
    expect_same_outcome(edit catalog, edit model, random_edit(edit rng, pool))
    expect_same_categories(catalog, model)
    expect_same_entries(catalog, model, pool)
  }

  expect_same_categories(catalog.rebuilt(), model)
  expect_same_entries(catalog.rebuilt(), model, pool)
}

// No proof covers the sort that `of` uses. About half of these sets of links have a loop.
test "a catalog is made from any links that have no loop, and keeps them all" (seed: u64) {
  var rng = random.new(seed), model = Model {}, names = List.filled_by(12, name => name)
  rng.shuffle(edit names)
  links = List.filled_by(rng.below(16), _ => (rng.below(12), rng.below(12)))
  for name in names { model.add_category(name, []) }
  for link in links { model.links.push_unique(link) }
  loops = links.filter(((child, parent)) => model.under(child).has(parent))

  catalog = Catalog<Int, Int>.of(names, links) catch problem {
    expect problem is :would_loop(child, parent) and loops.has((child, parent))
    return
  }

  expect loops.is_empty()
  expect_same_categories(catalog, model)
}

// A chain uses up even 62 bits, and is then renumbered a part at a time.
test "renumbering a part of a deep catalog leaves its cross links and totals right" {
  var rng = random.new(7), catalog = Catalog<Int, Int>.new(), model = Model {}
  for name in 0..120 {
    // Every fourth category is at the top, and gains a child from the chain of all the others.
    parents: List<Int> = match name % 4 {
      0 => []
      1 => if name == 1 { [] } else { [name - 2, 4 * rng.below(name / 4)] }
      else => [name - 1]
    }

    for change in [
      Edit.add_category(name, parents),
      :put(name, name, [name, rng.below(name + 1)]),
    ] {
      before = copy catalog
      expect apply(edit catalog, change) == apply_to_model(edit model, change)
      expect_no_needless_renumbering(before, catalog, change)
    }
  }

  expect catalog.renumberings() > 1
  expect_same_categories(catalog, model)
  expect_same_entries(catalog, model, 120)
}

// Links that came late may have left fewer ranges than a fresh spanning tree gives, or more. With 5
// bits, the original has been renumbered.
test "a rebuilt catalog has all that the original did, and no more ranges in all" (seed: u64) {
  var rng = random.new(seed)
  var (catalog, model) = tangle(edit rng, each(5, 62))
  for _ in 0..12 {
    link = Edit.link(rng.below(tangle_size), rng.below(tangle_size))
    expect_same_outcome(edit catalog, edit model, link)

    rebuilt = catalog.rebuilt()
    expect range_counts(rebuilt).sum() <= range_counts(catalog).sum()
    expect rebuilt.renumberings() == 0
    expect_same_categories(rebuilt, model)
    expect_same_entries(rebuilt, model, tangle_size)
  }
}

// The runs of random edits seldom leave an ancestor with several other routes into what it loses.
test "ranges stay exact as a tangle of links is taken apart" (seed: u64) {
  var rng = random.new(seed), catalog = Catalog<Int, Int>.new(), model = Model {}
  for name in 0..14 {
    parents = List.filled_by(min(name, 3), _ => rng.below(name))
    catalog.add_category(name, parents)
    model.add_category(name, parents)
  }

  var links = copy model.links
  rng.shuffle(edit links)
  for (child, parent) in links {
    expect catalog.unlink(child, parent) and model.unlink(child, parent)
    expect_same_categories(catalog, model)
  }
}

// Each category and entry has up to three parents, and some have none. With 5 bits, the gaps are
// tight too.
fn tangle(edit rng: random.Rng, bits: Bits) -> (Catalog<Int, Int>, Model) {
  var catalog = Catalog<Int, Int> { hierarchy: Hierarchy.new(bits) }, model = Model {}
  for name in 0..tangle_size {
    parents = List.filled_by(min(name, rng.below(4)), _ => rng.below(name))
    categories = List.filled_by(rng.below(4), _ => rng.below(name + 1))
    for change in [Edit.add_category(name, parents), :put(name, 1 << name, categories)] {
      expect apply(edit catalog, change) == apply_to_model(edit model, change)
    }
  }

  (catalog, model)
}

const tangle_size = 16

// The runs of random edits seldom reorganize a category that has much above it or beneath it.
test "a tangle agrees with the model as it's reorganized away" (seed: u64) {
  var rng = random.new(seed)
  var (catalog, model) = tangle(edit rng, each(5, 62))
  while rng.choice(model.categories) is some(name) {
    other = model.categories[rng.below(model.categories.size)]
    change: Edit = match rng.below(4) {
      0 => :dissolve_category(name)
      1 => :remove_branch(name)
      else => :merge_category(name, other)
    }

    expect_same_outcome(edit catalog, edit model, change)
    expect_same_categories(catalog, model)
    expect_same_entries(catalog, model, tangle_size)
  }
}

// Over eight parents are searched another way, which the runs of random edits never reach.
test "categories with many parents agree with the model as those are taken away" (seed: u64) {
  var rng = random.new(seed)
  var (catalog, model) = tangle(edit rng, 62)
  for name in tangle_size..tangle_size + 3 {
    var parents = model.categories.filter(_ => rng.below(4) > 0)
    rng.shuffle(edit parents)
    expect_same_outcome(edit catalog, edit model, :add_category(name, parents))
    expect_same_outcome(edit catalog, edit model, :put(name - tangle_size, 1, parents))
  }

  for _ in 0..8 {
    (name, wide) = (rng.below(tangle_size), tangle_size + rng.below(3))
    change: Edit = match rng.below(5) {
      0 => :unlink(wide, name)
      1 => :unlink(name, model.parents(name).first() else wide)
      2 => :merge_category(name, wide)
      3 => :dissolve_category(name)
      else => :remove_branch(name)
    }

    expect_same_outcome(edit catalog, edit model, change)
    expect_same_categories(catalog, model)
  }

  expect_same_entries(catalog, model, tangle_size)
}

// Links that came late scatter a branch's numbers among those of the categories that stay. New
// categories then take the marks and numbers that it gave up.
test "any branch can be removed, wherever its numbers are" (seed: u64) {
  var rng = random.new(seed)
  var (whole, whole_model) = tangle(edit rng, 5)
  for _ in 0..12 {
    (child, parent) = (rng.below(tangle_size), rng.below(tangle_size))
    if whole.parents(child).first() is some(first) {
      expect_same_outcome(edit whole, edit whole_model, :unlink(child, first))
    }

    expect_same_outcome(edit whole, edit whole_model, :link(child, parent))
  }

  for name in 0..tangle_size {
    var catalog = copy whole, model = copy whole_model
    expect_same_outcome(edit catalog, edit model, :remove_branch(name))
    for each in 0..tangle_size {
      expect_same_outcome(edit catalog, edit model, :add_category(each, [rng.below(tangle_size)]))
    }

    expect_same_categories(catalog, model)
    expect_same_entries(catalog, model, tangle_size)
  }
}

// These two ask the catalog itself, in case the model shares a mistake.
test "a merge's survivor holds just what either category did, and no other loses an entry" (
  seed: u64,
) {
  var rng = random.new(seed)
  (before, _) = tangle(edit rng, 62)
  name = rng.below(tangle_size)
  for survivor in before.categories().filter(each => each != name) {
    var after = copy before
    after.merge_category(name, survivor) catch :lies_between(_) { continue }
    expect pairs(after.all_entries()) == pairs(before.all_entries())

    var either = pairs(before.entries_under(name) + before.entries_under(survivor))
    either.dedup()
    expect pairs(after.entries_under(survivor)) == either
    for other in after.categories() {
      expect before.entries_under(other).all(entry => after.is_entry_under(entry.key, other))
    }
  }
}

test "dissolving changes nothing that's under a remaining category" (seed: u64) {
  var rng = random.new(seed)
  (before, _) = tangle(edit rng, 62)
  for name in before.categories() {
    var after = copy before
    after.dissolve_category(name)
    expect pairs(after.all_entries()) == pairs(before.all_entries())
    for other in after.categories() {
      expect pairs(after.entries_under(other)) == pairs(before.entries_under(other))
      expect after.total(other) == before.total(other)
      expect after.categories_under(other)
        == before.categories_under(other).filter(each => each != name)
    }
  }
}

// The runs of random edits have only short paths. Some of these names are new, and some repeat.
fn random_path(edit rng: random.Rng) -> List<Int> {
  List.filled_by(rng.below(8), _ => rng.below(tangle_size + 8))
}

// It takes 6 bits to number all those names, and gaps still run out.
test "a tangle agrees with the model as paths are added to it" (seed: u64) {
  var rng = random.new(seed)
  var (catalog, model) = tangle(edit rng, each(6, 62))
  for _ in 0..20 {
    expect_same_outcome(edit catalog, edit model, :add_path(random_path(edit rng)))
    expect_same_categories(catalog, model)
  }

  expect_same_entries(catalog, model, tangle_size)
}

// This asks the catalog itself, in case the model shares a mistake.
test "a path that's added is all there, and has taken nothing away" (seed: u64) {
  var rng = random.new(seed)
  (before, _) = tangle(edit rng, each(6, 62))
  for _ in 0..20 {
    path = random_path(edit rng)
    var after = copy before
    _ = after.add_path(path) catch :would_loop(_, _) { continue }
    for at in 1..path.size { expect after.parents(path[at]).has(path[at - 1]) }
    for name in before.categories() {
      expect after.parents(name).first_items(before.parents(name).size) == before.parents(name)
    }

    expect pairs(after.all_entries()) == pairs(before.all_entries())
    for key in 0..tangle_size { expect after.categories_of(key) == before.categories_of(key) }

    var again = copy after
    expect again.add_path(path).is_empty() and again == after
  }
}
