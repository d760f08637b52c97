// A map whose entries are filed under categories, where a category or an entry can have several
// parents. It tests ancestry, and lists or totals all that's under a category, counting each once.

pub module

import graph
import ./core/entries { Entries }
import ./core/hierarchy { Hierarchy }
import ./core/numbering { Mark }
import ./core/ranges
import ./core/subtotals { Tally }

// An entry's `key` and `amount`.
pub type Entry<K> = entries.Entry<K>

// The numbers from `first` to `last`, including both.
pub type Range = ranges.Range

// Why a call was refused. A call that's refused changes nothing.
pub type Problem<Name> =
  | unknown_category(Name)
  | duplicate_category(Name)
  // The child and the parent of a link that would make a category its own ancestor.
  | would_loop(Name, Name)
  // A category that was to be removed, but has children or entries.
  | not_empty(Name)
  | unknown_entry

Problem<Name: Shown> is Shown {
  fn text(self) -> Text {
    match self {
      :unknown_category(name) => "there's no category {name}"
      :duplicate_category(name) => "there's already a category {name}"
      :would_loop(child, parent) => "putting {child} under {parent} would form a loop"
      :not_empty(name) => "the category {name} still has children or entries"
      :unknown_entry => "there's no entry with that key"
    }
  }
}

// Categories are known by a Name, and entries by a K. Each can be a Text, or an id of your own.
pub type Catalog<Name: Key + Copy + Owned, K: Key + Copy + Owned> {
  hierarchy: Hierarchy = Hierarchy.new(),
  marks: Map<Name, Mark> = Map(),
  // Each mark's name, if it's a category.
  names: List<Name?> = [],
  entries: Entries<K> = Entries.new(),
}
  // Only a new category can cause a renumbering.
  claim every pub method except [add_category] {
    @hierarchy.numbering.numbers == (old self).hierarchy.numbering.numbers
  }

pub fn Catalog.new() -> Catalog<Name, K> { Catalog {} }

// Makes a catalog from its categories and its (child, parent) links, both in any order. It sees all
// the links before it numbers anything, so its lists of ranges are short.
pub fn Catalog.of(categories: [Name], links: [(Name, Name)]) -> Catalog<Name, K>
    fails Problem<Name> {
  var parents = Map<Name, List<Name>>()
  for name in categories {
    if parents.put(name, []) is not none { fail :duplicate_category(name) }
  }

  for (child, parent) in links {
    if not parents.has(child) { fail :unknown_category(child) }
    if not parents.has(parent) { fail :unknown_category(parent) }
    parents[child].push(parent)
  }

  var catalog = Catalog<Name, K>.new()
  match graph.dependency_order(categories, links) {
    :sorted(parents_first) => for name in parents_first {
      catalog.add_category(name, parents[name])
    }
    :cycle(names) => fail :would_loop(names[0], names[1 % names.size])
  }

  catalog
}

// Returns a new catalog with the same categories, links and entries, numbered along a fresh
// spanning tree. No link changes a category's number, so after many moves this has shorter lists of
// ranges.
pub fn Catalog.rebuilt(self) -> Catalog<Name, K> {
  {
    var links = List<(Name, Name)>()
    for child, _ in @marks {
      for parent in @parents(child) { links.push((child, parent)) }
    }

    var catalog = Catalog<Name, K>.of(@categories(), links)
    for entry in @all_entries() {
      categories = @categories_of(entry.key) else panic("a listed entry is in the map")
      catalog.put(entry.key, entry.amount, categories)
    }

    catalog
  } catch _ {
    panic("a catalog's own links and entries are valid")
  }
}

// Adds a category under some that are there already, or at the top if it has no parents. Giving
// the parents here keeps the lists of ranges shorter than linking them later does.
pub fn Catalog.add_category(edit self, name: Name, parents: [Name] = []) fails Problem<Name> {
  claim if fails { identical(self, old self) }

  if @marks.has(name) { fail Problem<Name>.duplicate_category(name) }
  mark = @hierarchy.add(@marks_of(parents))
  @marks[name] = mark
  @names.grow_to(Int(mark) + 1, none)
  @names[mark] = name
}

// Removes a category that has no children and no entries, along with its links to its parents.
pub fn Catalog.remove_category(edit self, name: Name) fails Problem<Name> {
  claim if fails { identical(self, old self) }

  mark = @mark_of(name)
  if not @hierarchy.children(mark).is_empty() or @entries.uses(mark) { fail :not_empty(name) }
  @hierarchy.remove(mark)
  @marks.swap_remove(name)
  @names[mark] = none
}

// Gives a category another parent. Returns false if it had that parent already.
pub fn Catalog.link(edit self, child: Name, parent: Name) -> ignorable Bool fails Problem<Name> {
  claim if fails { identical(self, old self) }

  match @hierarchy.link(@mark_of(child), @mark_of(parent)) {
    :linked => true
    :already_linked => false
    :would_loop => fail Problem<Name>.would_loop(child, parent)
  }
}

// Takes a category away from one of its parents. Returns false if it didn't have that parent.
pub fn Catalog.unlink(edit self, child: Name, parent: Name) -> ignorable Bool fails Problem<Name> {
  claim if fails { identical(self, old self) }

  @hierarchy.unlink(@mark_of(child), @mark_of(parent))
}

pub fn Catalog.has_category(self, name: Name) -> Bool { @marks.has(name) }

// Returns all the categories, in no particular order.
pub fn Catalog.categories(self) -> List<Name> { @marks.keys() }

// Returns a category's parents, in the order that they were linked.
pub fn Catalog.parents(self, category: Name) -> List<Name> fails Problem<Name> {
  @hierarchy.parents(@mark_of(category)).map(mark => @name_of(mark))
}

// Returns a category's children, in no particular order.
pub fn Catalog.children(self, category: Name) -> List<Name> fails Problem<Name> {
  @hierarchy.children(@mark_of(category)).map(mark => @name_of(mark))
}

// Whether a category is the ancestor itself, or is beneath it by any route.
pub fn Catalog.is_under(self, category: Name, ancestor: Name) -> Bool fails Problem<Name> {
  @hierarchy.is_under(@mark_of(category), @mark_of(ancestor))
}

// Returns a category and all of its descendants, each once, in the order of their numbers.
pub fn Catalog.categories_under(self, category: Name) -> List<Name> fails Problem<Name> {
  @hierarchy.all_under(@mark_of(category)).map(mark => @name_of(mark))
}

// Adds an entry under some categories. If the key is in use, this replaces its amount and all of
// its categories. An entry with no categories stays in the map, but is in no category's total.
pub fn Catalog.put(edit self, key: K, amount: Int, categories: [Name]) fails Problem<Name> {
  claim if fails { identical(self, old self) }

  @entries.put(key, amount, @marks_of(categories), @hierarchy.numbering.numbers)
}

// Changes an entry's amount, and returns the one that it had.
pub fn Catalog.set_amount(edit self, key: K, amount: Int) -> ignorable Int fails Problem<Name> {
  claim if fails { identical(self, old self) }

  @entries.set_amount(key, amount, @hierarchy.numbering.numbers) else fail :unknown_entry
}

// Files an entry under another category. Returns false if it was directly under that one already.
pub fn Catalog.file(edit self, key: K, category: Name) -> ignorable Bool fails Problem<Name> {
  claim if fails { identical(self, old self) }

  @entries.file(key, @mark_of(category), @hierarchy.numbering.numbers) else fail :unknown_entry
}

// Takes an entry out of one of its categories. Returns false if it wasn't directly under that one.
pub fn Catalog.unfile(edit self, key: K, category: Name) -> ignorable Bool fails Problem<Name> {
  claim if fails { identical(self, old self) }

  @entries.unfile(key, @mark_of(category), @hierarchy.numbering.numbers) else fail :unknown_entry
}

// Removes an entry from the map and from all its categories, and returns its amount.
pub fn Catalog.remove(edit self, key: K) -> ignorable Int? {
  @entries.remove(key, @hierarchy.numbering.numbers)
}

// Returns an entry's amount.
pub fn Catalog.get(self, key: K) -> Int? { @entries.amount(key) }

// How many entries there are.
pub fn Catalog.size(self) -> Size { @entries.size() }

pub fn Catalog.all_entries(self) -> List<Entry<K>> { @entries.all() }

// Returns the categories that an entry is directly under, in the order that it was filed in them.
pub fn Catalog.categories_of(self, key: K) -> List<Name>? {
  (try @entries.categories(key)).map(mark => @name_of(mark))
}

// Whether there's an entry with this key in a category or any of its descendants.
pub fn Catalog.is_entry_under(self, key: K, category: Name) -> Bool fails Problem<Name> {
  ancestor = @mark_of(category)
  @entries.categories(key) is some(marks) and marks.any(mark => @hierarchy.is_under(mark, ancestor))
}

// Returns the entries in a category and its descendants, each once, in no particular order.
pub fn Catalog.entries_under(self, category: Name) -> List<Entry<K>> fails Problem<Name> {
  @entries.list_in(@hierarchy.ranges(@mark_of(category)), @hierarchy.numbering.numbers)
}

// The sum of the amounts of `entries_under`. It's an i128, so that it can't overflow.
pub fn Catalog.total(self, category: Name) -> i128 fails Problem<Name> { @tally(category).amount }

// The size of `entries_under`.
pub fn Catalog.count(self, category: Name) -> Int fails Problem<Name> { @tally(category).count }

// A category's number, which stays the same for as long as `renumberings` does.
pub fn Catalog.number(self, category: Name) -> Int fails Problem<Name> {
  @hierarchy.numbering.numbers[@mark_of(category)]
}

// Returns the ranges that hold the numbers of a category and its descendants, and of no other
// category. They're in ascending order and don't touch. Any edit of the categories may change them.
pub fn Catalog.ranges(self, category: Name) -> List<Range> fails Problem<Name> {
  @hierarchy.ranges(@mark_of(category)).list(@hierarchy.numbering.numbers)
}

// How many times a new category has found its gap used up, so that others had to be renumbered.
pub fn Catalog.renumberings(self) -> Int { @hierarchy.numbering.renumberings }

fn Catalog.tally(self, category: Name) -> Tally {
  @entries.tally_in(@hierarchy.ranges(@mark_of(category)), @hierarchy.numbering.numbers)
}

fn Catalog.mark_of(self, name: Name) -> Mark {
  @marks.get(name) else fail Problem<Name>.unknown_category(name)
}

fn Catalog.marks_of(self, names: [Name]) -> List<Mark> { names.map(name => @mark_of(name)) }

fn Catalog.name_of(self, mark: Mark) -> Name { @names[mark] else panic("a category has a name") }
