// A map whose entries are filed under categories, where a category or an entry can have several
// parents. It tests ancestry, and lists or totals all that's under a category, counting each once.

pub module

import ./core/hierarchy { Hierarchy }
import ./core/numbering { Mark }
import ./core/ranges

// The numbers from `first` to `last`, including both.
pub type Range = ranges.Range

// Why a call was refused. A call that's refused changes nothing.
pub type Problem<Name> =
  | unknown_category(Name)
  | duplicate_category(Name)
  // The child and the parent of a link that would make a category its own ancestor.
  | would_loop(Name, Name)

Problem<Name: Shown> is Shown {
  fn text(self) -> Text {
    match self {
      :unknown_category(name) => "there's no category {name}"
      :duplicate_category(name) => "there's already a category {name}"
      :would_loop(child, parent) => "putting {child} under {parent} would form a loop"
    }
  }
}

// Categories are known by a Name, such as a Text or an id of your own.
pub type Catalog<Name: Key + Copy + Owned> {
  hierarchy: Hierarchy = Hierarchy.new(),
  marks: Map<Name, Mark> = Map(),
  // Each mark's name, if it's a category.
  names: List<Name?> = [],
}

pub fn Catalog.new() -> Catalog<Name> { Catalog {} }

// Adds a category under some that are there already, or at the top if it has no parents. Giving
// the parents here keeps the lists of ranges shorter than linking them later does.
pub fn Catalog.add_category(edit self, name: read Name, parents: [Name] = []) fails Problem<Name> {
  claim if fails { identical(self, old self) }

  if @marks.has(name) { fail Problem<Name>.duplicate_category(name) }
  mark = @hierarchy.add(@marks_of(parents))
  @marks[name] = mark
  @names.grow_to(Int(mark) + 1, none)
  @names[mark] = name
}

// Gives a category another parent. Returns false if it had that parent already.
pub fn Catalog.link(edit self, child: read Name, parent: read Name) -> ignorable Bool
    fails Problem<Name> {
  claim if fails { identical(self, old self) }

  match @hierarchy.link(@mark_of(child), @mark_of(parent)) {
    :linked => true
    :already_linked => false
    :would_loop => fail Problem<Name>.would_loop(child, parent)
  }
}

pub fn Catalog.has_category(self, name: read Name) -> Bool { @marks.has(name) }

pub fn Catalog.categories(self) -> List<Name> { @marks.keys() }

// Returns a category's parents, in the order that they were linked.
pub fn Catalog.parents(self, category: read Name) -> List<Name> fails Problem<Name> {
  @hierarchy.parents(@mark_of(category)).map(mark => @name_of(mark))
}

pub fn Catalog.children(self, category: read Name) -> List<Name> fails Problem<Name> {
  @hierarchy.children(@mark_of(category)).map(mark => @name_of(mark))
}

// Whether a category is the ancestor itself, or is beneath it by any route.
pub fn Catalog.is_under(self, category: read Name, ancestor: read Name) -> Bool
    fails Problem<Name> {
  @hierarchy.is_under(@mark_of(category), @mark_of(ancestor))
}

// Returns a category and all of its descendants, each once, in the order of their numbers.
pub fn Catalog.categories_under(self, category: read Name) -> List<Name> fails Problem<Name> {
  @hierarchy.all_under(@mark_of(category)).map(mark => @name_of(mark))
}

// A category's number, which stays the same for as long as `renumberings` does.
pub fn Catalog.number(self, category: read Name) -> Int fails Problem<Name> {
  @hierarchy.numbering.numbers[@mark_of(category)]
}

// Returns the ranges that hold the numbers of a category and its descendants, and of no other
// category. They're in ascending order and don't touch. Any edit of the categories may change them.
pub fn Catalog.ranges(self, category: read Name) -> List<Range> fails Problem<Name> {
  @hierarchy.ranges(@mark_of(category)).list(@hierarchy.numbering.numbers)
}

// How many times a new category has found its gap used up, so that others had to be renumbered.
pub fn Catalog.renumberings(self) -> Int { @hierarchy.numbering.renumberings }

fn Catalog.mark_of(self, name: read Name) -> Mark {
  @marks.get(name) else fail Problem<Name>.unknown_category(name)
}

fn Catalog.marks_of(self, names: [Name]) -> List<Mark> { names.map(name => @mark_of(name)) }

fn Catalog.name_of(self, mark: Mark) -> Name { @names[mark] else panic("a category has a name") }
