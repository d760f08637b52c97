// Worked cases for each call. The random tests, and the guards on time, are in test/.
import ./core/numbering { Bits }

fn groceries() -> Catalog<Text, Text> {
  var catalog = Catalog<Text, Text>.new()
  catalog.add_category("food")
  catalog.add_category("fruit", ["food"])
  catalog.add_category("salad", ["food"])
  catalog.add_category("tomatoes", ["fruit", "salad"])
  catalog
}

fn market() -> Catalog<Text, Text> {
  var catalog = Catalog<Text, Text>.new()
  catalog.add_category("food")
  catalog.add_category("sale")
  catalog.add_category("fruit", ["food"])
  catalog.add_category("salad", ["food"])
  catalog.add_category("veg", ["food", "sale"])
  catalog.add_category("tomatoes", ["salad", "fruit"])
  catalog.add_category("greens", ["salad"])
  catalog.add_category("cherry", ["tomatoes"])
  catalog.put("roma", 30, ["tomatoes"])
  catalog.put("avocado", 8, ["salad", "fruit"])
  catalog.put("lettuce", 15, ["greens"])
  catalog.put("crouton", 2, ["salad"])
  catalog.put("leek", 4, ["veg"])
  catalog.put("sungold", 100, ["cherry"])
  catalog.put("voucher", 50, ["sale"])
  catalog.put("spare", 7, [])
  catalog
}

// The names from p1 to p9, say.
fn numbered(prefix: Str, count: Size) -> List<Text> {
  List.filled_by(count, at => "{prefix}{at + 1}")
}

// Categories and links.

test "a category is under each of its parents, and is listed once" {
  catalog = groceries()
  expect catalog.is_under("tomatoes", "fruit") and catalog.is_under("tomatoes", "salad")
  expect not catalog.is_under("fruit", "salad") and not catalog.is_under("food", "fruit")
  expect catalog.categories_under("food") == ["fruit", "tomatoes", "salad", "food"]
  expect catalog.parents("tomatoes") == ["fruit", "salad"]
}

test "after an unlink, a category keeps just what it still reaches another way" {
  var catalog = groceries()
  catalog.add_category("cherry", ["tomatoes"])
  catalog.add_category("plum", ["tomatoes", "fruit"])
  expect catalog.unlink("tomatoes", "fruit") and not catalog.unlink("tomatoes", "fruit")
  expect catalog.categories_under("fruit") == ["fruit", "plum"]
  expect catalog.categories_under("food").size == 6
  expect catalog.unlink("tomatoes", "salad")
  expect catalog.categories_under("food") == ["fruit", "plum", "salad", "food"]
  expect catalog.link("fruit", "cherry")
}

test "only an empty category can be removed" {
  var catalog = groceries()
  catalog.put("roma", 3, ["food", "tomatoes"])
  expect catalog.remove_category("fruit") fails :not_empty("fruit")
  expect catalog.remove_category("tomatoes") fails :not_empty("tomatoes")
  catalog.unfile("roma", "tomatoes")
  catalog.remove_category("tomatoes")
  expect catalog.categories_under("salad") == ["salad"] and catalog.children("fruit").is_empty()
}

test "a steady turnover of categories uses up neither numbers nor memory" {
  var catalog = groceries()
  for _ in 0..1000 {
    catalog.add_category("offers", ["fruit", "salad"])
    catalog.remove_category("offers")
  }

  expect catalog.renumberings() == 0 and catalog.names.size == 7
  expect catalog.ranges("fruit") == groceries().ranges("fruit")
  expect catalog.ranges("salad") == groceries().ranges("salad")
}

// Entries and totals.

test "an entry that's reached by several routes is listed and counted once" {
  var catalog = groceries()
  catalog.put("roma", 3, ["tomatoes"])
  catalog.put("avocado", 20, ["fruit", "salad"])
  catalog.put("lettuce", 100, ["salad", "food", "salad"])
  expect catalog.total("fruit") == 23 and catalog.total("salad") == 123
  expect catalog.total("food") == 123 and catalog.count("food") == 3
  expect catalog.entries_under("food").map(entry => entry.key).sorted()
    == ["avocado", "lettuce", "roma"]
}

test "the market's totals count each entry once" {
  catalog = market()
  names = ["food", "sale", "fruit", "salad", "veg", "tomatoes", "greens", "cherry"]
  expect names.map(name => catalog.total(name)) == [159, 54, 138, 155, 4, 130, 15, 100]
}

test "an entry that leaves its first category still counts under the others" {
  var catalog = groceries()
  catalog.put("avocado", 20, ["fruit"])
  expect catalog.file("avocado", "salad") and catalog.unfile("avocado", "fruit")
  expect catalog.set_amount("avocado", 25) == 20
  expect catalog.total("fruit") == 0
    and catalog.total("salad") == 25
    and catalog.total("food") == 25
  expect catalog.unfile("avocado", "salad")
  expect catalog.count("food") == 0 and catalog.get("avocado") == 25
}

test "a put replaces an entry's amount and all of its categories, unless it's refused" {
  var catalog = groceries()
  catalog.put("roma", 30, ["tomatoes"])
  expect catalog.put("roma", 99, ["fruit", "seeds", "nuts"]) fails :unknown_category("seeds")
  expect catalog.get("roma") == 30 and catalog.categories_of("roma") == ["tomatoes"]

  catalog.put("roma", 99, [])
  expect catalog.get("roma") == 99 and catalog.total("food") == 0 and catalog.count("food") == 0
  expect catalog.remove_category("tomatoes") succeeds
}

test "entries whose amounts come to nothing are still there" {
  var catalog = groceries()
  catalog.put("roma", 30, ["tomatoes"])
  catalog.put("gift", 5, ["fruit"])
  catalog.put("refund", -5, ["fruit"])
  catalog.put("sample", 0, ["salad"])
  catalog.remove("roma")
  expect catalog.total("fruit") == 0 and catalog.count("fruit") == 2
  expect catalog.total("salad") == 0 and catalog.count("salad") == 1
  expect catalog.entries_under("food").map(entry => entry.key).sorted()
    == ["gift", "refund", "sample"]

  catalog.remove_category("tomatoes")
  expect catalog.remove_category("fruit") fails :not_empty("fruit")
  expect catalog.remove_category("salad") fails :not_empty("salad")
}

test "a total is exact beyond the range of an Int" {
  amount = each(Int.min_value(), Int.max_value())
  var catalog = groceries()
  for key in ["a", "b", "c"] { catalog.put(key, amount, ["fruit", "salad"]) }
  expect catalog.total("fruit") == 3 * i128(amount) and catalog.total("salad") == 3 * i128(amount)
  expect catalog.remove("a") == amount and catalog.total("food") == 2 * i128(amount)
}

// The proofs are only checked for Int and Text. A name that's none mustn't pass for a missing one.
test "names and keys can be optionals and tuples" {
  var catalog = Catalog<Int?, (Int, Text)>.new()
  catalog.add_category(none)
  catalog.add_category(1, [none])
  catalog.put((0, ""), 5, [1, none])
  rebuilt = catalog.rebuilt()
  expect rebuilt.parents(1) == [none] and rebuilt.categories_under(none) == [1, none]
  expect rebuilt.categories_of((0, "")) == [1, none] and rebuilt.total(none) == 5
}

// Refusals.

test "a refusal says what was wrong" {
  var catalog = groceries()
  expect catalog.link("food", "tomatoes") fails :would_loop("food", "tomatoes")
  expect catalog.add_category("fruit") fails :duplicate_category("fruit")
  expect catalog.add_category("nuts", ["food", "seeds"]) fails :unknown_category("seeds")
  expect not catalog.has_category("nuts")
}

test "of a call's faults, a name that's taken comes first, and an unknown entry last" {
  var catalog = groceries()
  catalog.put("roma", 30, ["tomatoes"])
  expect catalog.add_category("fruit", ["seeds"]) fails :duplicate_category("fruit")
  expect catalog.add_category("nuts", ["nuts"]) fails :unknown_category("nuts")
  expect catalog.file("kiwi", "seeds") fails :unknown_category("seeds")
  expect catalog.unfile("kiwi", "seeds") fails :unknown_category("seeds")
  expect catalog.file("kiwi", "fruit") fails :unknown_entry
  expect not catalog.is_entry_under("kiwi", "fruit")
  expect catalog.is_entry_under("kiwi", "seeds") fails :unknown_category("seeds")
}

fn message(problem: Problem<Text>) -> Text { "{problem}" }

test message {
  :unknown_category("nuts")    => "there's no category nuts"
  :duplicate_category("fruit") => "there's already a category fruit"
  :would_loop("food", "fruit") => "putting food under fruit would form a loop"
  :not_empty("fruit")          => "the category fruit still has children or entries"
  :unknown_entry               => "there's no entry with that key"
  :lies_between("fruit")       => "merging would form a loop through fruit, which is between the two"
  :merged_into_itself("fruit") => "the category fruit can't be merged into itself"
}

// Making a catalog from links, and rebuilding one.

test "a catalog isn't made from links that are wrong" {
  expect Catalog<Int, Int>.of([1, 2, 1], []) fails :duplicate_category(1)
  expect Catalog<Int, Int>.of([1, 2], [each((3, 1), (1, 3))]) fails :unknown_category(3)
  expect Catalog<Int, Int>.of([1, 2], [(2, 2)]) fails :would_loop(2, 2)
  expect Catalog<Int, Int>.of([1, 2, 3, 4], [(4, 1), (1, 2), (2, 3), (3, 1)]) fails :would_loop(
    1,
    2,
  )
  expect Catalog<Int, Int>.of([1, 2], [(2, 1), (2, 1)]).parents(2) == [1]
  expect Catalog<Int, Int>.of([], []).categories().is_empty()
}

// So x keeps two ranges, though nothing under it has several parents.
test "a rebuilt catalog keeps the old numbers if fresh ones would take more ranges" {
  var catalog = Catalog<Text, Text>.new()
  for name in ["x", "y", "z"] { catalog.add_category(name) }
  catalog.link("z", "x")
  catalog.add_category("short")
  catalog.add_path(numbered("a", 5))
  leaves = numbered("l", 8)
  for at, leaf in leaves {
    catalog.add_category(leaf, if at % 2 == 0 { ["a5"] } else { ["short"] })
  }

  for at in 0..leaves.size by 2 { catalog.link(leaves[at], "short") }
  catalog.add_path(numbered("b", 6) + ["short"])
  expect catalog.categories().sum(name => catalog.ranges(name).size) == 30
  expect catalog.ranges("x").size == 2

  rebuilt = catalog.rebuilt()
  for name in catalog.categories() {
    expect rebuilt.number(name) == catalog.number(name)
      and rebuilt.ranges(name) == catalog.ranges(name)
  }
}

// Adding a path.

test "a path creates the categories that are missing, and a second time changes nothing" {
  var catalog = market()
  path: List<Text> = ["food", "fruit", "citrus", "lemons"]
  expect catalog.add_path(path) == ["citrus", "lemons"]
  expect catalog.parents("citrus") == ["fruit"] and catalog.parents("lemons") == ["citrus"]
  catalog.put("meyer", 6, ["lemons"])
  expect catalog.total("fruit") == 144 and catalog.total("food") == 165

  before = copy catalog
  expect catalog.add_path(path).is_empty() and catalog == before
}

test "a path's first name gains no parent" {
  var catalog = market()
  expect catalog.add_path(["drinks", "juice"]) == ["drinks", "juice"]
  expect catalog.parents("drinks").is_empty() and catalog.parents("juice") == ["drinks"]
  expect catalog.add_path(["toys"]) == ["toys"] and catalog.parents("toys").is_empty()

  before = copy catalog
  expect catalog.add_path(["tomatoes"]).is_empty() and catalog == before
  expect catalog.add_path([]).is_empty() and catalog == before
}

test "a category on a path gains its new parent after those that it has" {
  var catalog = market()
  expect catalog.add_path(["food", "veg", "tomatoes"]).is_empty()
  expect catalog.parents("tomatoes") == ["salad", "fruit", "veg"]
  expect catalog.parents("veg") == ["food", "sale"]
  expect ["veg", "sale", "food"].map(name => catalog.total(name)) == [134, 184, 159]
  expect catalog.count("food") == 6
}

test "a path can put a new category above one that's there" {
  var catalog = market()
  expect catalog.add_path(["sale", "summer", "salad", "herbs"]) == ["summer", "herbs"]
  expect catalog.parents("summer") == ["sale"] and catalog.parents("herbs") == ["salad"]
  expect catalog.parents("salad") == ["food", "summer"]
  expect ["summer", "herbs", "sale"].map(name => catalog.total(name)) == [155, 0, 209]
  expect catalog.count("sale") == 7
}

test "a path links a category to an ancestor that it reaches already" {
  var catalog = market()
  expect catalog.add_path(["shop", "food", "cherry"]) == ["shop"]
  expect catalog.parents("food") == ["shop"] and catalog.parents("cherry") == ["tomatoes", "food"]
  expect catalog.total("shop") == 159 and catalog.count("shop") == 6
}

test "a path creates a name that a rename has freed" {
  var catalog = market()
  catalog.rename_category("greens", "leaves")
  expect catalog.add_path(["salad", "greens"]) == ["greens"]
  expect catalog.parents("greens") == ["salad"] and catalog.total("greens") == 0
  expect catalog.parents("salad") == ["food"] and catalog.total("leaves") == 15
}

fn refusal_of_path(path: [Text]) -> Problem<Text>? {
  var catalog = market()
  _ = catalog.add_path(path) catch problem {
    expect catalog == market()
    return problem
  }

  none
}

// In the second and third, no link would form a loop without the ones before it.
test refusal_of_path {
  ["shop", "cherry", "food"]              => :would_loop("food", "cherry")
  ["tomatoes", "heirloom", "fruit"]       => :would_loop("fruit", "heirloom")
  ["cherry", "sale", "veg", "salad"]      => :would_loop("salad", "veg")
  ["food", "fruit", "citrus", "food"]     => :would_loop("food", "citrus")
  ["food", "food"]                        => :would_loop("food", "food")
  ["toys", "toys"]                        => :would_loop("toys", "toys")
  ["toys", "games", "toys", "games"]      => :would_loop("toys", "games")
  ["greens", "veg", "tomatoes", "cherry"] => none
}

test "a name means the same category in every path, and of two that conflict the earlier stays" {
  var catalog = Catalog<Text, Text>.new()
  expect catalog.add_path(["books", "books", "poetry"]) fails :would_loop("books", "books")
  expect catalog.categories().is_empty()

  expect catalog.add_path(["men", "shoes", "boots"]) == ["men", "shoes", "boots"]
  expect catalog.add_path(["women", "shoes", "heels"]) == ["women", "heels"]
  expect catalog.is_under("heels", "men")

  expect catalog.add_path(["food", "", "fruit"]) == ["food", "", "fruit"]
  expect catalog.add_path(["toys", "", "cars"]) == ["toys", "cars"]
  expect catalog.is_under("cars", "food")

  catalog.add_path(["a", "b", "c"])
  expect catalog.add_path(["a", "c", "b"]) fails :would_loop("b", "c")
  expect catalog.parents("b") == ["a"] and catalog.parents("c") == ["b"]
}

// Renaming, merging, dissolving and removing a branch.

fn expect_market_entries_and_numbers(catalog: Catalog<Text, Text>) {
  before = market()
  expect catalog.size() == 8 and catalog.renumberings() == before.renumberings()
  expect before.all_entries().all(entry => catalog.get(entry.key) == entry.amount)
  for name in catalog.categories().filter(name => before.has_category(name)) {
    expect catalog.number(name) == before.number(name)
  }
}

test "a renamed category keeps its number, links and entries, and frees its old name" {
  var catalog = market()
  catalog.rename_category("salad", "salads")
  expect catalog.number("salads") == market().number("salad") and catalog.total("salads") == 155
  expect catalog.parents("tomatoes") == ["salads", "fruit"]
  expect catalog.categories_of("avocado") == ["salads", "fruit"]
  expect_market_entries_and_numbers(catalog)

  catalog.add_category("salad")
  expect catalog.total("salad") == 0
}

test "a category can be renamed to its own name, but not to another's" {
  var catalog = market()
  expect catalog.rename_category("fruit", "veg") fails :duplicate_category("veg")
  expect catalog.rename_category("nuts", each("seeds", "nuts", "veg")) fails :unknown_category(
    "nuts"
  )
  catalog.rename_category("fruit", "fruit")
  expect catalog == market() and catalog.categories() == market().categories()
}

test "a merge's survivor gains the other's entries, and its parents after its own" {
  var catalog = market()
  catalog.merge_category("veg", "salad")
  expect catalog.total("veg") fails :unknown_category("veg")
  expect catalog.parents("salad") == ["food", "sale"] and catalog.categories_of("leek") == ["salad"]
  expect ["salad", "sale", "food"].map(name => catalog.total(name)) == [159, 209, 159]
  expect_market_entries_and_numbers(catalog)
}

test "what was under both merged categories is under the survivor once" {
  var catalog = market()
  catalog.merge_category("salad", "fruit")
  expect catalog.parents("tomatoes") == ["fruit"] and catalog.parents("greens") == ["fruit"]
  expect catalog.categories_of("avocado") == ["fruit"]
  expect catalog.total("fruit") == 155 and catalog.count("fruit") == 5
  expect_market_entries_and_numbers(catalog)
}

test "a category can be merged into its parent" {
  var catalog = market()
  catalog.merge_category("tomatoes", "salad")
  expect catalog.parents("salad") == ["food", "fruit"]
  expect catalog.parents("cherry") == ["salad"] and catalog.categories_of("roma") == ["salad"]
  expect catalog.total("salad") == 155 and catalog.total("fruit") == 155
  expect_market_entries_and_numbers(catalog)
}

test "a category can be merged into its child" {
  var catalog = market()
  catalog.merge_category("salad", "greens")
  expect catalog.parents("greens") == ["food"] and catalog.total("greens") == 155
  expect catalog.parents("tomatoes") == ["greens", "fruit"]
  expect catalog.categories_of("avocado") == ["greens", "fruit"]
  expect_market_entries_and_numbers(catalog)
}

test "a merge is refused if a third category is between the two, even if they're linked" {
  var catalog = market()
  if each(false, true) { catalog.link("cherry", "salad") }
  before = copy catalog
  expect catalog.merge_category("cherry", "salad") fails :lies_between("tomatoes")
  expect catalog.merge_category("salad", "cherry") fails :lies_between("tomatoes")
  expect catalog == before
}

test "a merge needs two categories" {
  var catalog = market()
  expect catalog.merge_category("veg", "veg") fails :merged_into_itself("veg")
  expect catalog.merge_category("nuts", each("veg", "nuts")) fails :unknown_category("nuts")
  expect catalog.merge_category("veg", "nuts") fails :unknown_category("nuts")
  expect catalog == market()
}

fn expect_market_totals(catalog: Catalog<Text, Text>) {
  before = market()
  expect catalog.categories().all(name => catalog.total(name) == before.total(name))
}

test "a dissolved category's children and entries pass to all of its parents" {
  var catalog = market()
  expect catalog.dissolve_category("tomatoes").is_empty() and not catalog.has_category("tomatoes")
  expect catalog.parents("cherry") == ["salad", "fruit"]
  expect catalog.categories_of("roma") == ["salad", "fruit"]
  expect_market_totals(catalog)
  expect_market_entries_and_numbers(catalog)
}

test "a dissolved category's parent takes its place, even where it's reached already" {
  var catalog = market()
  catalog.dissolve_category("salad")
  expect catalog.parents("tomatoes") == ["food", "fruit"]
  expect catalog.categories_of("avocado") == ["food", "fruit"]
  expect catalog.parents("greens") == ["food"] and catalog.categories_of("crouton") == ["food"]
  expect_market_totals(catalog)
  expect_market_entries_and_numbers(catalog)
}

test "dissolving a category that has no parents reports the entries that it leaves with none" {
  var catalog = market()
  expect catalog.dissolve_category("sale") == ["voucher"]
  expect catalog.parents("veg") == ["food"] and catalog.total("food") == 159
  expect catalog.categories_of("voucher") == [] and catalog.get("voucher") == 50
  expect_market_entries_and_numbers(catalog)
}

// With over 64 heirs, a list is built again rather than changed in place.
test "a dissolved category's many parents take its place in order, and the earlier of a repeat stays" {
  var catalog = Catalog<Text, Text>.new()
  tops = numbered("p", 70)
  for name in tops { catalog.add_category(name) }
  catalog.add_category("hub", tops)
  catalog.add_category("kid", ["p70", "hub", "p2"])
  catalog.put("k", 5, ["p70", "hub", "p2"])

  expect catalog.dissolve_category("hub").is_empty()
  expected = tops[69..] + tops[..69]
  expect catalog.parents("kid") == expected and catalog.categories_of("k") == expected
  expect tops.all(name => catalog.total(name) == 5)
}

test "removing a branch spares a descendant that has another parent" {
  var catalog = market()
  removal = catalog.remove_branch("salad")
  expect removal.categories.sorted() == ["greens", "salad"]
  expect removal.unfiled.sorted() == ["crouton", "lettuce"]
  expect catalog.parents("tomatoes") == ["fruit"] and catalog.categories_of("avocado") == ["fruit"]
  expect catalog.parents("cherry") == ["tomatoes"]
  expect catalog.total("food") == 142 and catalog.total("fruit") == 138
  expect_market_entries_and_numbers(catalog)
}

test "removing a branch takes a descendant whose parents all go" {
  var catalog = market()
  catalog.link("cherry", "sale")
  removal = catalog.remove_branch("food")
  expect removal.categories.sorted() == ["food", "fruit", "greens", "salad", "tomatoes"]
  expect removal.unfiled.sorted() == ["avocado", "crouton", "lettuce", "roma"]
  expect catalog.parents("veg") == ["sale"] and catalog.parents("cherry") == ["sale"]
  expect catalog.total("sale") == 154 and catalog.count("sale") == 3
  expect_market_entries_and_numbers(catalog)
}

// With 14, the branch is just small enough to go a category at a time.
test "a branch of any size leaves what stays in its order" {
  var catalog = Catalog<Text, Text>.new()
  children = numbered("c", each(14, 15, 100))
  catalog.add_category("shop")
  catalog.add_category("old", ["shop"])
  catalog.add_category("keep", ["shop"])
  for name in children { catalog.add_category(name, ["old"]) }
  catalog.add_category("both", ["c1", "keep", "c2", "shop"])
  catalog.put("a", 1, ["c1", "both", "keep"])
  catalog.put("b", 10, ["c2", "old"])
  catalog.put("c", 100, ["both"])

  removal = catalog.remove_branch("old")
  expect removal.categories.sorted() == (children + ["old"]).sorted() and removal.unfiled == ["b"]
  expect catalog.parents("both") == ["keep", "shop"]
    and catalog.categories_of("a") == ["both", "keep"]
  expect catalog.get("b") == 10 and catalog.total("shop") == 101 and catalog.count("shop") == 2
}

test "an unknown category can't be dissolved, or removed as a branch" {
  var catalog = market()
  expect catalog.dissolve_category("nuts") fails :unknown_category("nuts")
  expect catalog.remove_branch("nuts") fails :unknown_category("nuts")
  expect catalog == market()
}

// The tests in test/ use these. The last two are here because they reach inside a catalog.

// The categories from `first` to `last`, each under the one before it.
pub fn chain(first: Int, last: Int) -> Catalog<Int, Int> fails Problem<Int> {
  var catalog = Catalog<Int, Int>.new()
  catalog.add_category(first)
  for name in first + 1..=last { catalog.add_category(name, [name - 1]) }
  catalog
}

// An empty catalog whose numbers only go up to two to this power, so that gaps run out sooner.
pub fn with_bits(bits: Bits) -> Catalog<Int, Int> { Catalog { hierarchy: Hierarchy.new(bits) } }

// How many spare numbers there were where a new category went, before it was added.
pub fn gap_found_by(name: Int, before: Catalog<Int, Int>, after: Catalog<Int, Int>) -> Int
    fails Problem<Int> {
  before.hierarchy.numbering.gap(after.hierarchy.numbering.next(after.mark_of(name)))
}
