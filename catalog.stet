// A map whose entries are filed under categories, where a category or an entry can have several
// parents. It tests ancestry, and lists or totals all that's under a category, counting each once.
//
// This file has the public calls and their claims. terms.stet defines the words that those use.

pub module

import graph
import ./core/entries { Entries, follows_numbering }
import ./core/hierarchy {
  Hierarchy, branch_follows_links, dissolving_keeps_cover, has_no_loop, holds_above,
  merging_joins_cover, order_of_parents_is_ignored, ranges_are_exact,
}
import ./core/numbering { Mark, Numbering, top }
import ./core/ranges { are_apart }
import ./core/subtotals { Tally }

part terms, laws, core/building, core/paths, core/proofs/catalog, core/proofs/paths

// An entry's `key` and `amount`.
pub type Entry<K> = entries.Entry<K>

// The numbers from `first` to `last`, including both.
pub type Range = ranges.Range

// What `remove_branch` did. Neither list has repeats, or any particular order.
pub data Removal<Name, K> {
  // The categories that it removed.
  categories: List<Name>,
  // The keys of the entries that it left with no category.
  unfiled: List<K>,
}

// Why a call was refused. A call that's refused changes nothing.
pub type Problem<Name> =
  | unknown_category(Name)
  | duplicate_category(Name)
  // The child and the parent of a link that would make a category its own ancestor.
  | would_loop(Name, Name)
  // A category that was to be removed, but has children or entries.
  | not_empty(Name)
  | unknown_entry
  // A category that's beneath one of two that were to be merged, and above the other.
  | lies_between(Name)
  | merged_into_itself(Name)

Problem<Name: Shown> is Shown {
  fn text(self) -> Text {
    match self {
      :unknown_category(name) => "there's no category {name}"
      :duplicate_category(name) => "there's already a category {name}"
      :would_loop(child, parent) => "putting {child} under {parent} would form a loop"
      :not_empty(name) => "the category {name} still has children or entries"
      :unknown_entry => "there's no entry with that key"
      :lies_between(name) => "merging would form a loop through {name}, which is between the two"
      :merged_into_itself(name) => "the category {name} can't be merged into itself"
    }
  }
}

// Categories are known by a Name, and entries by a K. Each can be a Text, or an id of your own.
pub type Catalog<Name: Key + Copy + Owned, K: Key + Copy + Owned> {
  hierarchy: Hierarchy = Hierarchy.new(),
  marks: Map<Name, Mark> = Map(),
  // Each mark's name, if it's a category.
  names: List<Name?> = [],
  entries: Entries<K> = Entries.new(),
}
  // Each category's ranges cover exactly itself and its descendants, and there's no loop.
  claim @hierarchy.is_valid() and @names_match_marks()
  // The shelves and subtotals match the entries, in the order of the present numbers.
  claim @entries.is_valid(@hierarchy.numbering) and @files_under_categories()
  // Only a new category can cause a renumbering.
  claim every pub method except [add_category, add_path] {
    @hierarchy.numbering.numbers == (old self).hierarchy.numbering.numbers
      and @renumberings() == (old self).renumberings()
      and @keeps_numbers_of(old self)
  }
  // An edit leaves alone whatever it isn't about.
  claim every pub method except [
    add_category,
    add_path,
    remove_category,
    rename_category,
    merge_category,
    dissolve_category,
    remove_branch,
  ] { @has_categories_of(old self) }
  claim every pub method except [
    add_category,
    add_path,
    remove_category,
    link,
    unlink,
    rename_category,
    merge_category,
    dissolve_category,
    remove_branch,
  ] { @has_links_of(old self) }
  claim every pub method except [
    put,
    set_amount,
    file,
    unfile,
    remove,
    rename_category,
    merge_category,
    dissolve_category,
    remove_branch,
  ] { @has_entries_of(old self) }
  // No edit of the categories removes an entry from the map, or changes its amount.
  claim every pub method except [put, set_amount, file, unfile, remove] {
    @has_amounts_of(old self)
  }

pub fn Catalog.new() -> Catalog<Name, K> {
  claim every name: Name { not result.has_category(name) }
  claim result.size() == 0

  Catalog {}
}

// Makes a catalog from its categories and its (child, parent) links, both in any order. It sees all
// the links before it numbers anything, so its lists of ranges are short.
pub fn Catalog.of(categories: [Name], links: [(Name, Name)]) -> Catalog<Name, K>
    fails Problem<Name> {
  var catalog = Catalog<Name, K>.new()
  for (name, parents) in by_level(categories, links) { catalog.add_category(name, parents) }
  catalog
}

// Returns a new catalog with the same categories, links and entries, numbered along a fresh
// spanning tree. No link changes a category's number, so after many moves this has shorter lists of
// ranges. If that tree would take more ranges in all, the new catalog keeps this one's numbers.
pub fn Catalog.rebuilt(self) -> Catalog<Name, K> {
  claim result.ranges_in_all() <= @ranges_in_all()

  fresh = @with_fresh_numbers() catch _ { panic("a catalog's own links and entries are valid") }
  if take fresh is some(catalog) { return catalog }

  var same = self
  same.hierarchy.reset_renumberings()
  same
}

// Adds a category under some that are there already, or at the top if it has no parents. Giving
// the parents here keeps the lists of ranges shorter than linking them later does.
pub fn Catalog.add_category(edit self, name: Name, parents: [Name] = []) fails Problem<Name> {
  claim if fails { identical(self, old self) }
  claim succeeds == (not (old self).has_category(name) and (old self).has_all(parents))
  claim if succeeds {
    every a: Name {
      @has_category(a) == ((old self).has_category(a) or a == name) and every b: Name {
        @has_link(a, b) == ((old self).has_link(a, b) or (a == name and parents.has(b)))
      }
    }
  }

  claim @keeps_orders_of(old self)
  claim if succeeds { @has_added(old self, name, parents) }

  // No other category's number changes, unless there was no spare one where this one goes.
  claim @renumberings() == (old self).renumberings() + Numbering.make_room.calls.size
  claim if @renumberings() == (old self).renumberings() {
    @keeps_numbers_of(old self)
  } else {
    (old self).lacks_room_under(parents) and @had_no_room_for(old self, name)
  }

  if @marks.has(name) { fail Problem<Name>.duplicate_category(name) }
  parent_marks = @marks_of(parents)
  mark = @hierarchy.add(parent_marks)
  proof follows_numbering(@entries, old @hierarchy.numbering, @hierarchy.numbering)
  @marks[name] = mark
  @names.grow_to(Int(mark) + 1, none)
  @names[mark] = name
  prove every other: Name {
    @marks.get(other) == if other == name { some(mark) } else { (old @marks).get(other) }
  }

  prove every other: Name { (old @marks).get(other) != mark }
  prove (old self).marks_for(parents) == parent_marks
}

// Puts each name directly under the one before it, and adds those that aren't categories yet.
// Returns the names that it added, in the path's order. If the path would form a loop, none of it
// is added.
pub fn Catalog.add_path(edit self, path: [Name]) -> ignorable List<Name> fails Problem<Name> {
  claim if fails { identical(self, old self) }
  claim fails == any at in 0..path.size { (old self).closes_loop(path, at) }
  claim if succeeds {
    result == path.filter(name => not (old self).has_category(name))
  }

  claim if succeeds { @adds_path(old self, path, path.size) }

  // Once a path has been added it's all there, and adding one that's all there changes nothing.
  claim if succeeds { @has_path(path) }
  claim if (old self).has_path(path) { succeeds and identical(self, old self) }

  // It takes nothing away, and a parent that's gained comes after the others.
  claim @keeps_orders_of(old self)

  // No number changes unless a renumbering is counted, and each that's counted is a `make_room`.
  claim if @renumberings() == (old self).renumberings() { @keeps_numbers_of(old self) }
  claim @renumberings() == (old self).renumberings() + Numbering.make_room.calls.size

  // Room is only made in a gap that has run out. A path can use up a gap itself, so this is judged
  // at each call, and not from the catalog as it was.
  claim before Numbering.make_room(numbering, next) { numbering.gap(next) == 0 }

  // Room is only made for one of the path's names, as it's added under the name before it. So a
  // path with no new name makes none.
  claim never uses Numbering.make_room except [Catalog.add_category]
  claim before Catalog<Name, K>.add_category(_, name, parents) {
    any at in 0..path.size { path[at] == name and parents == path[..at].last_items(1) }
  }

  claim if (old self).has_all(path) { Numbering.make_room.calls.size == 0 }

  proof if @has_path(path) { path_has_no_loop(self, path) }
  if @find_loop(path) is some(at) { fail :would_loop(path[at], path[at - 1]) }

  // A new category gets its parent as it's added, so that it costs its ancestors no range.
  var created = List<Name>()
  for at, name in path {
    invariant @adds_path(old self, path, at)
      and @has_entries_of(old self)
      and @has_amounts_of(old self)

    // Nothing has been taken away, and just the new names so far have been reported.
    invariant @keeps_orders_of(old self)
      and created == path[..at].filter(each => not (old self).has_category(each))
    invariant if (old self).has_path(path) { identical(self, old self) }
    invariant @renumberings() == (old self).renumberings() + Numbering.make_room.calls.size
    invariant if @renumberings() == (old self).renumberings() { @keeps_numbers_of(old self) }
    invariant @renumberings() == (old self).renumberings() or not (old self).has_all(path)

    if not @marks.has(name) {
      // This step only shortens the search.
      prove not (old self).has_category(name) and not (old self).has_all(path)
      @add_category(name, path[..at].last_items(1))
      created.push(name)
    } else if at > 0 {
      proof next_link_is_safe(old self, self, path, at)
      @link(name, path[at - 1])
    }
  }

  created
}

// Removes a category that has no children and no entries, along with its links to its parents.
pub fn Catalog.remove_category(edit self, name: Name) fails Problem<Name> {
  claim if fails { identical(self, old self) }
  claim succeeds == ((old self).has_category(name) and (old self).is_empty(name))
  claim if succeeds {
    every a: Name {
      @has_category(a) == ((old self).has_category(a) and a != name)
        and every b: Name { @has_link(a, b) == ((old self).has_link(a, b) and a != name) }
    }
  }

  mark = @mark_of(name)
  prove if @hierarchy.children(mark).size > 0 {
    @has_link(@name_of(@hierarchy.children(mark).key_at(0)), name)
  }

  if not @hierarchy.children(mark).is_empty() or @entries.uses(mark) { fail :not_empty(name) }
  @hierarchy.remove(mark)
  proof follows_numbering(@entries, old @hierarchy.numbering, @hierarchy.numbering)
  forget(edit @marks, edit @names, name)
}

// Gives a category another name, and frees its old one. It keeps its number, links and entries.
pub fn Catalog.rename_category(edit self, name: Name, new_name: Name) fails Problem<Name> {
  claim if fails or new_name == name { identical(self, old self) }
  claim succeeds
    == ((old self).has_category(name)
      and (new_name == name or not (old self).has_category(new_name)))
  claim if succeeds { @swaps_names(old self, name, new_name) }

  mark = @mark_of(name)
  if new_name == name { return }
  if @marks.has(new_name) { fail :duplicate_category(new_name) }
  forget(edit @marks, edit @names, name)
  @marks[new_name] = mark
  @names[mark] = new_name
}

// Removes a category, and gives its children, direct entries and parents to the survivor. That
// takes its place in their lists, and gains its parents after its own. A link between the two is
// dropped.
pub fn Catalog.merge_category(edit self, name: Name, survivor: Name) fails Problem<Name> {
  claim if fails { identical(self, old self) }
  claim succeeds
    == ((old self).has_all([name, survivor])
      and name != survivor
      and every third: Name { not (old self).is_between(third, name, survivor) })
  claim every third: Name {
    if fails :lies_between(third) { (old self).is_between(third, name, survivor) }
  }

  claim if succeeds {
    @drops_categories(old self, [name]) and @is_merged(old self, name, survivor)
  }

  // The survivor holds just what either did, and no remaining category loses an entry.
  claim if succeeds {
    every key: K {
      @holds(survivor, key) == ((old self).holds(name, key) or (old self).holds(survivor, key))
        and every other: Name {
          if other != name and (old self).holds(other, key) { @holds(other, key) }
        }
    }
  }

  proof ranges_are_exact(@hierarchy)
  (mark, heir) = (@mark_of(name), @mark_of(survivor))
  if mark == heir { fail :merged_into_itself(name) }
  if @hierarchy.between(mark, heir) is some(third) { fail :lies_between(@name_of(third)) }
  _ = @entries.pass_on(Set.of([mark]), [heir], @hierarchy.numbering)
  @hierarchy.merge(mark, heir)
  proof follows_numbering(@entries, old @hierarchy.numbering, @hierarchy.numbering)
  forget(edit @marks, edit @names, name)
  prove @is_merged(old self, name, survivor)
  proof merging_loses_no_entry(old self, self, name, survivor)
}

// Removes a category, and passes its children and direct entries to all of its parents, which take
// its place in their order. Returns the keys of the entries that this leaves with no category.
pub fn Catalog.dissolve_category(edit self, name: Name) -> ignorable List<K> fails Problem<Name> {
  claim if fails { identical(self, old self) }
  claim succeeds == (old self).has_category(name)
  claim if succeeds {
    @drops_categories(old self, [name]) and @is_dissolved(old self, name)
  }

  claim if succeeds { @lists_unfiled(old self, result) }

  // Each remaining category has the same categories and entries under it, and the same total.
  claim if succeeds { @keeps_contents_but(old self, name) }

  mark = @mark_of(name)
  unfiled = @entries.pass_on(Set.of([mark]), @hierarchy.parents(mark), @hierarchy.numbering)
  @hierarchy.dissolve(mark)
  proof follows_numbering(@entries, old @hierarchy.numbering, @hierarchy.numbering)
  forget(edit @marks, edit @names, name)
  prove @is_dissolved(old self, name)
  proof dissolving_keeps_contents(old self, self, name)
  proof reports_unfiled(old self, self, unfiled)
  unfiled
}

// Removes a category, and each descendant whose parents all go. The other categories, and all the
// entries, stay and lose only their links to those.
pub fn Catalog.remove_branch(edit self, name: Name) -> ignorable Removal<Name, K>
    fails Problem<Name> {
  claim if fails { identical(self, old self) }
  claim succeeds == (old self).has_category(name)
  claim if succeeds { (old self).is_branch(name, result.categories) }
  claim if succeeds {
    @drops_categories(old self, result.categories) and @drops_links_of(old self, result.categories)
  }

  claim if succeeds { @lists_unfiled(old self, result.unfiled) }

  branch = @hierarchy.branch(@mark_of(name))
  proof branch_follows_links(@hierarchy, branch)
  categories = branch.gone.map(mark => @name_of(mark))
  prove every other: Name {
    categories.has(other) == (@marks.get(other) is some(mark) and branch.gone.has(mark))
  }

  prove categories.all_distinct(category => category)
  proof names_branch(self, name, branch.root, branch.gone, categories)
  gone = Set.of(branch.gone)
  prove every mark: Mark { gone.has(mark) == branch.gone.has(mark) }
  unfiled = @entries.pass_on(gone, [], @hierarchy.numbering)
  prove every key: K {
    every mark: Mark {
      @entries.is_filed(key, mark)
        == ((old @entries).is_filed(key, mark) and not branch.gone.has(mark))
    }
  }

  @hierarchy.remove_branch(branch)
  proof follows_numbering(@entries, old @hierarchy.numbering, @hierarchy.numbering)
  for done, category in categories {
    invariant every other: Name {
      @marks.get(other)
        == if categories[..done].has(other) { none } else { (old @marks).get(other) }
    }

    invariant @names.size == old @names.size and every other: Mark {
      if other < @names.size and not branch.gone.has(other) {
        identical(@names[other], (old @names)[other])
      }
    }

    forget(edit @marks, edit @names, category)
  }

  prove @names_match_marks() and @files_under_categories()
  proof reports_unfiled(old self, self, unfiled)
  Removal { categories, unfiled }
}

// Gives a category another parent. Returns false if it had that parent already.
pub fn Catalog.link(edit self, child: Name, parent: Name) -> ignorable Bool fails Problem<Name> {
  claim if fails { identical(self, old self) }

  claim @keeps_orders_of(old self)

  // A link between two categories is refused just when it would form a loop.
  claim succeeds == ((old self).has_all([child, parent]) and not (old self).reaches(parent, child))
  claim if (old self).reaches(parent, child) { fails :would_loop(child, parent) }
  claim if succeeds {
    result == not (old self).has_link(child, parent) and every a: Name {
      every b: Name {
        @has_link(a, b) == ((old self).has_link(a, b) or (a == child and b == parent))
      }
    }
  }

  proof ranges_are_exact(@hierarchy)
  match @hierarchy.link(@mark_of(child), @mark_of(parent)) {
    :linked(_) => true
    :already_linked => false
    :would_loop => fail Problem<Name>.would_loop(child, parent)
  }
}

// Takes a category away from one of its parents. Returns false if it didn't have that parent.
pub fn Catalog.unlink(edit self, child: Name, parent: Name) -> ignorable Bool fails Problem<Name> {
  claim if fails { identical(self, old self) }
  claim succeeds == (old self).has_all([child, parent])
  claim if succeeds {
    result == (old self).has_link(child, parent) and every a: Name {
      every b: Name {
        @has_link(a, b) == ((old self).has_link(a, b) and not (a == child and b == parent))
      }
    }
  }

  @hierarchy.unlink(@mark_of(child), @mark_of(parent))
}

pub fn Catalog.has_category(self, name: Name) -> Bool { @marks.has(name) }

// Returns all the categories, in no particular order.
pub fn Catalog.categories(self) -> List<Name> {
  claim every name: Name { result.has(name) == @has_category(name) }

  @marks.keys()
}

// Returns a category's parents, in the order that they were linked.
pub fn Catalog.parents(self, category: Name) -> List<Name> fails Problem<Name> {
  claim succeeds == @has_category(category)
  claim if succeeds {
    every name: Name { result.has(name) == @has_link(category, name) }
  }

  claim if succeeds {
    every at: Int {
      every name: Name {
        (result.get(at) == some(name)) == @has_parent_at(category, at, name)
      }
    }
  }

  @hierarchy.parents(@mark_of(category)).map(mark => @name_of(mark))
}

// Returns a category's children, in no particular order.
pub fn Catalog.children(self, category: Name) -> List<Name> fails Problem<Name> {
  claim succeeds == @has_category(category)
  claim if succeeds {
    every name: Name { result.has(name) == @has_link(name, category) }
  }

  @hierarchy.children(@mark_of(category)).map(mark => @name_of(mark))
}

// Whether a category is the ancestor itself, or is beneath it by any route.
pub fn Catalog.is_under(self, category: Name, ancestor: Name) -> Bool fails Problem<Name> {
  claim succeeds == @has_all([category, ancestor])
  claim if succeeds { result == @reaches(category, ancestor) }

  proof ranges_are_exact(@hierarchy)
  @hierarchy.is_under(@mark_of(category), @mark_of(ancestor))
}

// Returns a category and all of its descendants, each once, in the order of their numbers.
pub fn Catalog.categories_under(self, category: Name) -> List<Name> fails Problem<Name> {
  claim succeeds == @has_category(category)
  claim if succeeds {
    every name: Name { result.has(name) == @reaches(name, category) }
  }

  claim if succeeds {
    every j in 0..result.size {
      every i in 0..j { @number_of(result[i]) < @number_of(result[j]) }
    }
  }

  proof ranges_are_exact(@hierarchy)
  @hierarchy.all_under(@mark_of(category)).map(mark => @name_of(mark))
}

// Adds an entry under some categories. If the key is in use, this replaces its amount and all of
// its categories. An entry with no categories stays in the map, but is in no category's total.
pub fn Catalog.put(edit self, key: K, amount: Int, categories: [Name]) fails Problem<Name> {
  claim if fails { identical(self, old self) }
  claim succeeds == @has_all(categories)
  claim if succeeds { @get(key) == amount and @keeps_entries_but(old self, key) }
  claim if succeeds {
    every name: Name { @is_filed(key, name) == categories.has(name) }
  }

  @entries.put(key, amount, @marks_of(categories), @hierarchy.numbering)
}

// Changes an entry's amount, and returns the one that it had.
pub fn Catalog.set_amount(edit self, key: K, amount: Int) -> ignorable Int fails Problem<Name> {
  claim if fails { identical(self, old self) }
  claim succeeds == ((old self).get(key) is not none)
  claim if succeeds {
    (old self).get(key) == result and @get(key) == amount and @keeps_entries_but(old self, key)
  }

  claim every name: Name { @is_filed(key, name) == (old self).is_filed(key, name) }

  @entries.set_amount(key, amount, @hierarchy.numbering) else fail :unknown_entry
}

// Files an entry under another category. Returns false if it was directly under that one already.
pub fn Catalog.file(edit self, key: K, category: Name) -> ignorable Bool fails Problem<Name> {
  claim if fails { identical(self, old self) }
  claim succeeds == (@has_category(category) and (old self).get(key) is not none)
  claim @get(key) == (old self).get(key) and @keeps_entries_but(old self, key)
  claim if succeeds {
    result == not (old self).is_filed(key, category) and every name: Name {
      @is_filed(key, name) == ((old self).is_filed(key, name) or name == category)
    }
  }

  @entries.file(key, @mark_of(category), @hierarchy.numbering) else fail :unknown_entry
}

// Takes an entry out of one of its categories. Returns false if it wasn't directly under that one.
pub fn Catalog.unfile(edit self, key: K, category: Name) -> ignorable Bool fails Problem<Name> {
  claim if fails { identical(self, old self) }
  claim succeeds == (@has_category(category) and (old self).get(key) is not none)
  claim @get(key) == (old self).get(key) and @keeps_entries_but(old self, key)
  claim if succeeds {
    result == (old self).is_filed(key, category) and every name: Name {
      @is_filed(key, name) == ((old self).is_filed(key, name) and name != category)
    }
  }

  @entries.unfile(key, @mark_of(category), @hierarchy.numbering) else fail :unknown_entry
}

// Removes an entry from the map and from all its categories, and returns its amount.
pub fn Catalog.remove(edit self, key: K) -> ignorable Int? {
  claim result == (old self).get(key) and @get(key) is none and @keeps_entries_but(old self, key)

  @entries.remove(key, @hierarchy.numbering)
}

// Returns an entry's amount.
pub fn Catalog.get(self, key: K) -> Int? { @entries.amount(key) }

// How many entries there are.
pub fn Catalog.size(self) -> Size {
  claim result == @listed().size

  @entries.size()
}

pub fn Catalog.all_entries(self) -> List<Entry<K>> {
  claim identical(result, @listed())
  claim result.all_distinct(entry => entry.key)
  claim every entry in result { @get(entry.key) == entry.amount }
  claim every key: K {
    if @get(key) is not none {
      any entry in result { entry.key == key }
    }
  }

  @entries.all()
}

// Returns the categories that an entry is directly under, in the order that it was filed in them.
pub fn Catalog.categories_of(self, key: K) -> List<Name>? {
  claim (result is none) == (@get(key) is none)
  claim if result is some(names) {
    every name: Name { names.has(name) == @is_filed(key, name) }
  }

  claim if result is some(names) {
    every at: Int {
      every name: Name { (names.get(at) == some(name)) == @is_filed_at(key, at, name) }
    }
  }

  (try @entries.categories(key)).map(mark => @name_of(mark))
}

// Whether there's an entry with this key in a category or any of its descendants.
pub fn Catalog.is_entry_under(self, key: K, category: Name) -> Bool fails Problem<Name> {
  claim succeeds == @has_category(category)
  claim if succeeds { result == @holds(category, key) }

  ancestor = @mark_of(category)
  proof finds_what_is_held(self, category, ancestor)
  @entries.categories(key) is some(marks) and marks.any(mark => @hierarchy.is_under(mark, ancestor))
}

// Returns the entries in a category and its descendants, each once, in no particular order.
pub fn Catalog.entries_under(self, category: Name) -> List<Entry<K>> fails Problem<Name> {
  claim succeeds == @has_category(category)
  claim if succeeds { result.all_distinct(entry => entry.key) }
  claim if succeeds {
    every entry in result {
      @get(entry.key) == entry.amount and @holds(category, entry.key)
    }
  }

  claim if succeeds {
    every key: K {
      if @holds(category, key) {
        any entry in result { entry.key == key }
      }
    }
  }

  proof if @marks.get(category) is some(mark) { finds_what_is_held(self, category, mark) }
  @entries.list_in(@hierarchy.ranges(@mark_of(category)), @hierarchy.numbering)
}

// The sum of the amounts of `entries_under`. It's an i128, so that it can't overflow.
pub fn Catalog.total(self, category: Name) -> i128 fails Problem<Name> {
  claim succeeds == @has_category(category)
  claim if succeeds { result == @sum_under(category) }

  @tally(category).amount
}

// The size of `entries_under`.
pub fn Catalog.count(self, category: Name) -> Int fails Problem<Name> {
  claim succeeds == @has_category(category)
  claim if succeeds {
    result == @listed().count(entry => @holds(category, entry.key))
  }

  @tally(category).count
}

// A category's number, which stays the same for as long as `renumberings` does. A catalog from
// `rebuilt` has numbers of its own, whatever its count is.
pub fn Catalog.number(self, category: Name) -> Int fails Problem<Name> {
  claim succeeds == @has_category(category)
  claim if succeeds { result == @number_of(category) }

  @hierarchy.numbering.numbers[@mark_of(category)]
}

// Returns the ranges that hold the numbers of a category and its descendants, and of no other
// category. They're in ascending order and don't touch. Any edit of the categories may change them.
pub fn Catalog.ranges(self, category: Name) -> List<Range> fails Problem<Name> {
  claim succeeds == @has_category(category)
  claim if succeeds {
    every name: Name {
      if @has_category(name) {
        @reaches(name, category)
          == any range in result { range.first <= @number_of(name) <= range.last }
      }
    }
  }

  claim if succeeds {
    are_apart(result) and result.size == @range_count_of(category)
  }

  proof ranges_are_exact(@hierarchy)
  @hierarchy.ranges(@mark_of(category)).list(@hierarchy.numbering.numbers)
}

// How many times a new category has found its gap used up, so that others had to be renumbered.
pub fn Catalog.renumberings(self) -> Int { @hierarchy.numbering.renumberings }

fn Catalog.tally(self, category: Name) -> Tally {
  proof if @marks.get(category) is some(mark) { finds_what_is_held(self, category, mark) }
  @entries.tally_in(@hierarchy.ranges(@mark_of(category)), @hierarchy.numbering)
}

fn Catalog.mark_of(self, name: Name) -> Mark {
  @marks.get(name) else fail Problem<Name>.unknown_category(name)
}

fn Catalog.marks_of(self, names: [Name]) -> List<Mark> {
  claim succeeds == @has_all(names)
  claim if succeeds {
    result.size == names.size and every at, name in names { @marks.get(name) == result[at] }
  }

  claim if succeeds {
    every name: Name {
      names.has(name) == (@marks.get(name) is some(mark) and result.has(mark))
    }
  }

  names.map(name => @mark_of(name))
}

fn Catalog.name_of(self, mark: Mark) -> Name { @names[mark] else panic("a category has a name") }

// Frees a category's name. It's given just these two fields, since a catalog has to be whole when
// it's passed on, and this is called in the middle of an edit.
fn forget<Name: Key + Copy + Owned>(
  edit marks: Map<Name, Mark>,
  edit names: List<Name?>,
  name: Name,
) {
  claim every other: Name {
    marks.get(other) == if other == name { none } else { (old marks).get(other) }
  }

  claim (old marks).get(name) is some(mark)
    and mark < names.size
    and identical(names, (old names).with_item_at(mark, none))

  mark = marks.swap_remove(name) else panic("the name is a category's")
  names[mark] = none
}
