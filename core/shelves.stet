// The entries that are directly in each category, with subtotals that are kept in step.
import ./numbering { Mark, Numbering, numbers_differ }
import ./ranges { Ranges }
import ./subtotals { Subtotals, Tally, has_own_tallies }

// Stands for an entry. A Map has fewer than 2^32 of them.
pub type Id = u32

pub type Shelves { ids: List<Set<Id>>, pub readonly subtotals: Subtotals }

pub fn Shelves.new() -> Shelves {
  claim every numbering: Numbering { result.is_valid(numbering) }
  claim every category: Mark {
    result.size_of(category) == 0 and result.subtotals.amount_at(category) == 0
  }

  Shelves { ids: [], subtotals: Subtotals.new() }
}

pub fn Shelves.has(self, category: Mark, id: Id) -> Bool {
  @ids.get(category) is some(shelf) and shelf.has(id)
}

pub fn Shelves.uses(self, category: Mark) -> Bool {
  claim result == any id: Id { @has(category, id) }

  prove if @size_of(category) > 0 { @has(category, @ids[category].key_at(0)) }
  @ids.get(category) is some(shelf) and not shelf.is_empty()
}

pub fn Shelves.ids_at(self, category: Mark) -> List<Id> {
  claim every id: Id { result.has(id) == @has(category, id) }

  shelf = @ids.get(category) else return []
  shelf.keys()
}

pub fn Shelves.add(edit self, category: Mark, id: Id, amount: Int, numbering: Numbering) {
  spec is_sound =
    (old self).is_valid(numbering) and numbering.is_valid() and numbering.has(category)
  claim if is_sound and not (old self).has(category, id) { @is_valid(numbering) }
  claim @adds_tally(old self, category, 1, amount)
  claim every a: Mark {
    every b: Id {
      @has(a, b) == ((old self).has(a, b) or (a == category and b == id))
    }
  }

  @ids.grow_to(Int(category) + 1, Set())
  @ids[category].add(id)
  @subtotals.add(category, Tally { count: 1, amount }, numbering.numbers)
}

pub fn Shelves.remove(edit self, category: Mark, id: Id, amount: Int, numbering: Numbering) {
  spec is_sound =
    (old self).is_valid(numbering) and numbering.is_valid() and (old self).has(category, id)
  claim if is_sound { @is_valid(numbering) }
  claim @adds_tally(old self, category, -1, -amount)
  claim every a: Mark {
    every b: Id {
      @has(a, b) == ((old self).has(a, b) and not (a == category and b == id))
    }
  }

  proof if is_sound { has_place(self, category, numbering) }
  @ids[category].swap_remove(id)
  @subtotals.add(category, Tally { count: -1, amount: -i128(amount) }, numbering.numbers)
}

// Changes the subtotal of a category that has entries, when one's amount has changed.
pub fn Shelves.adjust(edit self, category: Mark, change: i128, numbering: Numbering) {
  spec is_sound =
    (old self).is_valid(numbering) and numbering.is_valid() and (old self).size_of(category) > 0
  claim if is_sound { @is_valid(numbering) }
  claim @adds_tally(old self, category, 0, change)
  claim every a: Mark {
    every b: Id { @has(a, b) == (old self).has(a, b) }
  }

  @subtotals.add(category, Tally { amount: change }, numbering.numbers)
}

// Gives one of a category's entries another id.
pub fn Shelves.relabel(edit self, category: Mark, from: Id, to: Id) {
  claim every numbering: Numbering {
    if (old self).is_valid(numbering)
        and (old self).has(category, from)
        and not (old self).has(category, to) {
      @is_valid(numbering)
    }
  }

  claim identical(@subtotals, old @subtotals)
  claim every a: Mark {
    every b: Id {
      @has(a, b)
        == if a == category and (b == from or b == to) { b == to } else { (old self).has(a, b) }
    }
  }

  @ids[category].swap_remove(from)
  @ids[category].add(to)
}

// Lists an entry once for each of its categories that's in these ranges.
pub fn Shelves.ids_in(self, ranges: Ranges, numbering: Numbering) -> List<Id> {
  spec is_sound = @is_valid(numbering) and ranges.is_valid(numbering.numbers)
  claim if is_sound {
    every id: Id {
      result.has(id) == any category: Mark {
        @has(category, id) and ranges.covers_mark(numbering.numbers, category)
      }
    }
  }

  claim if is_sound and @has_each_once() { result.all_distinct(id => id) }

  categories = @subtotals.marks_in(ranges, numbering.numbers)
  proof if is_sound { finds_each_shelf(self, ranges, numbering, categories) }
  var found = List<Id>()
  for done, category in categories {
    invariant every id: Id {
      found.has(id) == any each in categories[..done] { @has(each, id) }
    }

    invariant if is_sound and @has_each_once() { found.all_distinct(id => id) }

    spec earlier = found
    shelf = @ids[category]
    for id in shelf {
      invariant every each: Id {
        found.has(each) == (earlier.has(each) or (@has(category, each) and not _rest.has(each)))
      }

      invariant if is_sound and @has_each_once() { found.all_distinct(each => each) }

      found.push(id)
    }
  }

  found
}

// The claims above are written in terms of these.

pub spec fn Shelves.size_of(self, category: Mark) -> Int {
  shelf = @ids.get(category) else return 0
  shelf.size
}

// The tree is in the order of this numbering, and has the right count for each category.
pub spec fn Shelves.is_valid(self, numbering: Numbering) -> Bool {
  @subtotals.is_valid(numbering.numbers)
    and @subtotals.has_no_blanks()
    and (every item in @subtotals.items() { numbering.has(item.mark) })
    and every category: Mark { @subtotals.count_at(category) == @size_of(category) }
}

pub spec fn Shelves.adds_tally(
  self,
  earlier: Shelves,
  category: Mark,
  count: Int,
  amount: Int,
) -> Bool {
  every mark: Mark {
    @subtotals.count_at(mark)
        == earlier.subtotals.count_at(mark) + (if mark == category { count } else { 0 })
      and @subtotals.amount_at(mark)
        == earlier.subtotals.amount_at(mark) + (if mark == category { amount } else { 0 })
  }
}

pub spec fn Shelves.has_each_once(self) -> Bool {
  every id: Id {
    every a: Mark {
      every b: Mark {
        if @has(a, id) and @has(b, id) { a == b }
      }
    }
  }
}

pub proof fn has_place(shelves: Shelves, category: Mark, numbering: Numbering) {
  require shelves.is_valid(numbering), numbering.is_valid(), shelves.size_of(category) > 0
  claim shelves.subtotals.has(category) and numbering.has(category)
  claim shelves.subtotals.has_place_for(category, numbering.numbers)
}

proof fn finds_each_shelf(
  shelves: Shelves,
  ranges: Ranges,
  numbering: Numbering,
  categories: [Mark],
) {
  require shelves.is_valid(numbering),
    categories == shelves.subtotals.marks_covered(ranges, numbering.numbers)
  claim categories.all_distinct(category => category)
  claim every category in categories { ranges.covers_mark(numbering.numbers, category) }
  claim every category: Mark {
    if shelves.size_of(category) > 0 and ranges.covers_mark(numbering.numbers, category) {
      categories.has(category)
    }
  } by {
    prove shelves.subtotals.has(category)
  }
}
