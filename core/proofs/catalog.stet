part of catalog

// An entry is in a category's ranges just when the links say that it's under that category.
proof fn finds_what_is_held<Name: Key + Copy + Owned, K: Key + Copy + Owned>(
  catalog: Catalog<Name, K>,
  category: Name,
  mark: Mark,
) {
  hierarchy = catalog.hierarchy

  require catalog.marks.get(category) == mark

  claim every key: K {
    catalog.holds(category, key)
      == catalog.entries.is_in(key, hierarchy.ranges(mark), hierarchy.numbering)
  } by {
    ranges_are_exact(hierarchy)
    prove catalog.holds(category, key) == any each: Mark {
      catalog.entries.is_filed(key, each) and hierarchy.is_covered(each, mark)
    }
  }
}

// A category has gone, and the others have the marks that they had.
spec fn Catalog.forgets(self, earlier: Catalog<Name, K>, name: Name) -> Bool {
  earlier.marks.get(name) is some(mark)
    and @hierarchy.drops_marks(earlier.hierarchy, [mark])
    and every other: Name {
      @marks.get(other) == if other == name { none } else { earlier.marks.get(other) }
    }
}

proof fn merging_loses_no_entry<Name: Key + Copy + Owned, K: Key + Copy + Owned>(
  earlier: Catalog<Name, K>,
  after: Catalog<Name, K>,
  name: Name,
  survivor: Name,
) {
  require after.forgets(earlier, name), after.is_merged(earlier, name, survivor), name != survivor
  require earlier.marks.get(name) is some(mark)
    and earlier.marks.get(survivor) is some(heir)
    and after.hierarchy.is_merged(earlier.hierarchy, mark, heir)
  claim every key: K {
    after.holds(survivor, key) == (earlier.holds(name, key) or earlier.holds(survivor, key))
      and every other: Name {
        if other != name and earlier.holds(other, key) { after.holds(other, key) }
      }
  }

  prove every lower: Name {
    every upper: Name {
      after.reaches(lower, upper)
        == (lower != name
          and upper != name
          and (earlier.reaches(lower, upper)
            or ((earlier.reaches(lower, name) or earlier.reaches(lower, survivor))
              and (earlier.reaches(name, upper) or earlier.reaches(survivor, upper)))))
    }
  } by {
    ranges_are_exact(earlier.hierarchy)
    ranges_are_exact(after.hierarchy)
    merging_joins_cover(
      earlier.hierarchy,
      after.hierarchy,
      earlier.marks[name],
      earlier.marks[survivor],
    )
  }

  prove earlier.reaches(name, name) and earlier.reaches(survivor, survivor)

  prove every key: K {
    after.is_filed(key, survivor)
      == (earlier.is_filed(key, name) or earlier.is_filed(key, survivor))
  }
}

proof fn dissolving_keeps_contents<Name: Key + Copy + Owned, K: Key + Copy + Owned>(
  earlier: Catalog<Name, K>,
  after: Catalog<Name, K>,
  name: Name,
) {
  require after.forgets(earlier, name),
    after.is_dissolved(earlier, name),
    identical(after.listed(), earlier.listed())
  require after.hierarchy.is_dissolved(earlier.hierarchy, earlier.marks[name])
  claim after.keeps_contents_but(earlier, name)

  prove every lower: Name {
    every upper: Name {
      after.reaches(lower, upper)
        == (lower != name and upper != name and earlier.reaches(lower, upper))
    }
  } by {
    ranges_are_exact(earlier.hierarchy)
    ranges_are_exact(after.hierarchy)
    dissolving_keeps_cover(earlier.hierarchy, after.hierarchy, earlier.marks[name])
  }

  reaches_by_a_parent(earlier, name)
  prove every upper: Name {
    every key: K {
      upper == name or after.holds(upper, key) == earlier.holds(upper, key)
    }
  }
}

proof fn reaches_by_a_parent<Name: Key + Copy + Owned, K: Key + Copy + Owned>(
  catalog: Catalog<Name, K>,
  name: Name,
) {
  claim not catalog.has_link(name, name)
  claim every upper: Name {
    if upper != name {
      catalog.reaches(name, upper) == any parent: Name {
        catalog.has_link(name, parent) and catalog.reaches(parent, upper)
      }
    }
  }

  ranges_are_exact(catalog.hierarchy)
}

proof fn names_branch<Name: Key + Copy + Owned, K: Key + Copy + Owned>(
  catalog: Catalog<Name, K>,
  name: Name,
  root: Mark,
  gone: [Mark],
  names: [Name],
) {
  hierarchy = catalog.hierarchy

  require catalog.marks.get(name) == root, names.all_distinct(each => each)
  require every mark: Mark {
    gone.has(mark) == (mark == root or hierarchy.has_only_parents_in(mark, gone))
  }

  require every each: Name {
    names.has(each) == (catalog.marks.get(each) is some(mark) and gone.has(mark))
  }

  claim catalog.is_branch(name, names)

  prove every child: Name {
    every parent: Mark {
      if catalog.marks.get(child) is some(mark) and hierarchy.has_link(mark, parent) {
        parent < catalog.names.size
          and catalog.names[parent] is some(each)
          and catalog.has_link(child, each)
          and names.has(each) == gone.has(parent)
      }
    }
  }
}

proof fn reports_unfiled<Name: Key + Copy + Owned, K: Key + Copy + Owned>(
  earlier: Catalog<Name, K>,
  after: Catalog<Name, K>,
  keys: [K],
) {
  require after.entries.lists_unfiled(earlier.entries, keys)
  claim after.lists_unfiled(earlier, keys)

  prove every key: K {
    earlier.has_a_category(key) == earlier.entries.has_a_category(key)
  }

  prove every key: K {
    after.has_a_category(key) == after.entries.has_a_category(key)
  }
}
