// The terms in which catalog.stet's claims are written. They're only for proofs, and never run.
part of catalog

pub spec fn Catalog.has_all(self, categories: [Name]) -> Bool {
  every name in categories { @marks.has(name) }
}

pub spec fn Catalog.has_link(self, child: Name, parent: Name) -> Bool {
  @marks.get(child) is some(lower)
    and @marks.get(parent) is some(upper)
    and @hierarchy.has_link(lower, upper)
}

// Whether a category is the ancestor itself, or some links lead from it up to the ancestor.
pub spec fn Catalog.reaches(self, category: Name, ancestor: Name) -> Bool {
  @marks.get(category) is some(lower)
    and @marks.get(ancestor) is some(upper)
    and @hierarchy.reaches(lower, upper)
}

// Whether an entry is directly under a category.
pub spec fn Catalog.is_filed(self, key: K, category: Name) -> Bool {
  @marks.get(category) is some(mark) and @entries.is_filed(key, mark)
}

// Whether an entry is in a category or any of its descendants, by however many routes.
pub spec fn Catalog.holds(self, category: Name, key: K) -> Bool {
  any name: Name { @is_filed(key, name) and @reaches(name, category) }
}

// What `all_entries` returns, which is each entry once.
pub spec fn Catalog.listed(self) -> [Entry<K>] { @entries.listed() }

pub spec fn Catalog.is_empty(self, category: Name) -> Bool {
  (every name: Name { not @has_link(name, category) })
    and every key: K { not @is_filed(key, category) }
}

pub spec fn Catalog.has_entry_of(self, earlier: Catalog<Name, K>, key: K) -> Bool {
  @get(key) == earlier.get(key)
    and every name: Name { @is_filed(key, name) == earlier.is_filed(key, name) }
}

pub spec fn Catalog.has_entries_of(self, earlier: Catalog<Name, K>) -> Bool {
  every key: K { @has_entry_of(earlier, key) }
}

pub spec fn Catalog.has_amounts_of(self, earlier: Catalog<Name, K>) -> Bool {
  identical(@listed(), earlier.listed()) and every key: K { @get(key) == earlier.get(key) }
}

pub spec fn Catalog.keeps_entries_but(self, earlier: Catalog<Name, K>, key: K) -> Bool {
  every other: K { other == key or @has_entry_of(earlier, other) }
}

pub spec fn Catalog.number_of(self, category: Name) -> Int {
  mark = @marks.get(category) else return 0
  @hierarchy.numbering.number(mark)
}

// The size of what `ranges` returns.
pub spec fn Catalog.range_count_of(self, category: Name) -> Int {
  mark = @marks.get(category) else return 0
  @hierarchy.range_count_of(mark)
}

pub spec fn Catalog.ranges_in_all(self) -> Int { @marks.keys().sum(name => @range_count_of(name)) }

pub spec fn Catalog.has_categories_of(self, earlier: Catalog<Name, K>) -> Bool {
  every name: Name { @marks.has(name) == earlier.marks.has(name) }
}

pub spec fn Catalog.has_links_of(self, earlier: Catalog<Name, K>) -> Bool {
  every a: Name {
    every b: Name { @has_link(a, b) == earlier.has_link(a, b) }
  }
}

// Each category that's in both catalogs has the same number in both.
pub spec fn Catalog.keeps_numbers_of(self, earlier: Catalog<Name, K>) -> Bool {
  every name: Name {
    if @marks.has(name) and earlier.marks.has(name) { @number_of(name) == earlier.number_of(name) }
  }
}

// What `parents` has at this position.
pub spec fn Catalog.has_parent_at(self, child: Name, at: Int, parent: Name) -> Bool {
  @marks.get(child) is some(lower)
    and @marks.get(parent) is some(upper)
    and @hierarchy.has_parent_at(lower, at, upper)
}

// What `categories_of` has at this position.
pub spec fn Catalog.is_filed_at(self, key: K, at: Int, category: Name) -> Bool {
  @marks.get(category) is some(mark) and @entries.is_filed_at(key, at, mark)
}

// Each category's parents, and each entry's categories, begin with those that it had, in order.
pub spec fn Catalog.keeps_orders_of(self, earlier: Catalog<Name, K>) -> Bool {
  every at: Int {
    every upper: Name {
      (every lower: Name {
        if earlier.has_parent_at(lower, at, upper) { @has_parent_at(lower, at, upper) }
      })
        and every key: K {
          if earlier.is_filed_at(key, at, upper) { @is_filed_at(key, at, upper) }
        }
    }
  }
}

// Each name is a category, and is directly under the one before it.
pub spec fn Catalog.has_path(self, path: [Name]) -> Bool {
  @has_all(path) and every at in 1..path.size { @has_link(path[at], path[at - 1]) }
}

// This has what it had earlier, and the categories and links of a path's first `count` names.
pub spec fn Catalog.adds_path(self, earlier: Catalog<Name, K>, path: [Name], count: Int) -> Bool {
  0 <= count <= path.size and every a: Name {
    @marks.has(a) == (earlier.marks.has(a) or any at in 0..count { path[at] == a })
      and every b: Name {
        @has_link(a, b)
          == (earlier.has_link(a, b) or any at in 1..count { path[at] == a and path[at - 1] == b })
      }
  }
}

// The path would put this one of its names beneath itself, or beneath one of its descendants.
pub spec fn Catalog.closes_loop(self, path: [Name], at: Int) -> Bool {
  0 <= at < path.size and @is_above_any(path[at], path, at)
}

// A name is one of a path's first `count`, or is above one of them.
pub spec fn Catalog.is_above_any(self, name: Name, path: [Name], count: Int) -> Bool {
  count <= path.size and any at in 0..count { path[at] == name or @reaches(path[at], name) }
}

// The two names have changed places, in every link and filing, and have taken their numbers along.
pub spec fn Catalog.swaps_names(self, earlier: Catalog<Name, K>, a: Name, b: Name) -> Bool {
  every name: Name {
    was = swapped(name, a, b)
    @marks.has(name) == earlier.marks.has(was)
      and @number_of(name) == earlier.number_of(was)
      and (every parent: Name {
        @has_link(name, parent) == earlier.has_link(was, swapped(parent, a, b))
      })
      and every key: K { @is_filed(key, name) == earlier.is_filed(key, was) }
  }
}

pub spec fn swapped<Name: Key + Copy + Owned>(name: Name, a: Name, b: Name) -> Name {
  if name == a { b } else if name == b { a } else { name }
}

pub spec fn Catalog.drops_categories(self, earlier: Catalog<Name, K>, gone: [Name]) -> Bool {
  every name: Name {
    @marks.has(name) == (earlier.marks.has(name) and not gone.has(name))
  }
}

// A third category is beneath one of two others, and above the other.
pub spec fn Catalog.is_between(self, third: Name, a: Name, b: Name) -> Bool {
  third != a
    and third != b
    and ((@reaches(a, third) and @reaches(third, b)) or (@reaches(b, third) and @reaches(third, a)))
}

// The survivor has the parents, children and direct entries of both, and all else is as it was.
pub spec fn Catalog.is_merged(self, earlier: Catalog<Name, K>, name: Name, survivor: Name) -> Bool {
  every upper: Name {
    (every lower: Name {
      @has_link(lower, upper)
        == (lower != name
          and upper != name
          and lower != upper
          and (earlier.has_link(lower, upper)
            or (lower == survivor and earlier.has_link(name, upper))
            or (upper == survivor and earlier.has_link(lower, name))))
    })
      and every key: K {
        @is_filed(key, upper)
          == (upper != name
            and (earlier.is_filed(key, upper)
              or (upper == survivor and earlier.is_filed(key, name))))
      }
  }
}

// Each of a category's parents has gained its children and direct entries, and all else is as it
// was.
pub spec fn Catalog.is_dissolved(self, earlier: Catalog<Name, K>, name: Name) -> Bool {
  every upper: Name {
    is_heir = earlier.has_link(name, upper)
    (every lower: Name {
      @has_link(lower, upper)
        == (lower != name
          and upper != name
          and (earlier.has_link(lower, upper) or (is_heir and earlier.has_link(lower, name))))
    })
      and every key: K {
        @is_filed(key, upper)
          == (upper != name
            and (earlier.is_filed(key, upper) or (is_heir and earlier.is_filed(key, name))))
      }
  }
}

// These are, each once, the root and every category that has parents which are all among them. With
// no loops, only one set of categories is like that.
pub spec fn Catalog.is_branch(self, root: Name, names: [Name]) -> Bool {
  names.all_distinct(name => name) and every name: Name {
    names.has(name)
      == (name == root
        or ((any parent: Name { @has_link(name, parent) }) and every parent: Name {
          if @has_link(name, parent) { names.has(parent) }
        }))
  }
}

// This has the links and filings that it had earlier, except for those of these categories.
pub spec fn Catalog.drops_links_of(self, earlier: Catalog<Name, K>, gone: [Name]) -> Bool {
  every upper: Name {
    (every lower: Name {
      @has_link(lower, upper)
        == (earlier.has_link(lower, upper) and not gone.has(lower) and not gone.has(upper))
    })
      and every key: K {
        @is_filed(key, upper) == (earlier.is_filed(key, upper) and not gone.has(upper))
      }
  }
}

pub spec fn Catalog.keeps_contents_but(self, earlier: Catalog<Name, K>, name: Name) -> Bool {
  every upper: Name {
    if upper != name {
      (every lower: Name {
        lower == name or @reaches(lower, upper) == earlier.reaches(lower, upper)
      })
        and (every key: K { @holds(upper, key) == earlier.holds(upper, key) })
        and @sum_under(upper) == earlier.sum_under(upper)
    }
  }
}

pub spec fn Catalog.sum_under(self, category: Name) -> Int {
  @listed().sum(entry => if @holds(category, entry.key) { entry.amount } else { 0 })
}

// These are the keys, each once, of the entries that had a category earlier and now have none.
pub spec fn Catalog.lists_unfiled(self, earlier: Catalog<Name, K>, keys: [K]) -> Bool {
  keys.all_distinct(key => key) and every key: K {
    keys.has(key) == (earlier.has_a_category(key) and not @has_a_category(key))
  }
}

pub spec fn Catalog.has_a_category(self, key: K) -> Bool {
  any name: Name { @is_filed(key, name) }
}

// The number just below one parent's is taken, or with no parents, the highest number is.
pub spec fn Catalog.lacks_room_under(self, parents: [Name]) -> Bool {
  if parents.size == 0 { return @hierarchy.numbering.is_full_at(top) }
  any name in parents {
    @marks.get(name) is some(mark) and @hierarchy.numbering.is_full_at(mark)
  }
}

// The gap that a new category went in, which is that of the mark just above it, had run out.
pub spec fn Catalog.had_no_room_for(self, earlier: Catalog<Name, K>, name: Name) -> Bool {
  @marks.get(name) is some(mark) and any next: Mark {
    @hierarchy.numbering.is_just_before(mark, next) and earlier.hierarchy.numbering.is_full_at(next)
  }
}

// The hierarchy has gained a category, as its `add` does, and the others have the marks that they
// had.
pub spec fn Catalog.has_added(
  self,
  earlier: Catalog<Name, K>,
  name: Name,
  parents: [Name],
) -> Bool {
  opaque
  @marks.get(name) is some(mark)
    and @hierarchy.has_added(earlier.hierarchy, mark, earlier.marks_for(parents))
    and every other: Name {
      other == name or @marks.get(other) == earlier.marks.get(other)
    }
}

pub spec fn Catalog.marks_for(self, names: [Name]) -> [Mark] {
  names.map(name => @marks.get(name) else top)
}

// Each name has a category of its own, and each category has a name.
spec fn Catalog.names_match_marks(self) -> Bool {
  (every name: Name {
    if @marks.get(name) is some(mark) {
      @hierarchy.has(mark) and mark < @names.size and @names[mark] == name
    }
  })
    and every mark: Mark {
      if @hierarchy.has(mark) {
        mark < @names.size and @names[mark] is some(name) and @marks.get(name) == mark
      }
    }
}

spec fn Catalog.files_under_categories(self) -> Bool {
  every key: K {
    every mark: Mark {
      if @entries.is_filed(key, mark) { @hierarchy.has(mark) }
    }
  }
}
