part of hierarchy

// The same parents in another order give the same order of numbers and the same links, and those
// settle the ranges.
pub proof fn order_of_parents_is_ignored(
  earlier: Hierarchy,
  one: Hierarchy,
  other: Hierarchy,
  category: Mark,
  parents: [Mark],
  reordered: [Mark],
) {
  require earlier.is_valid(), every parent in parents { earlier.has(parent) }
  require every mark: Mark { parents.has(mark) == reordered.has(mark) }
  require one.has_added(earlier, category, parents), other.has_added(earlier, category, reordered)
  claim every mark: Mark {
    if one.has(mark) { one.range_count_of(mark) == other.range_count_of(mark) }
  }

  host = one.numbering.next(category)
  prove (parents.size == 0 or reordered.has(parents[0]))
    and (reordered.size == 0 or parents.has(reordered[0]))
  prove earlier.is_host(host, parents)
    and earlier.is_host(other.numbering.next(category), reordered)
  prove one.numbering.is_just_before(category, host)
    and other.numbering.is_just_before(category, host)
  prove every mark: Mark {
    one.numbering.has(mark) == other.numbering.has(mark)
      and earlier.numbering.has(mark) == (one.numbering.has(mark) and mark != category)
  }

  links_settle_ranges(one, other)
}

spec fn Hierarchy.has_order_of(self, other: Hierarchy) -> Bool {
  every a: Mark {
    @numbering.has(a) == other.numbering.has(a) and every b: Mark {
      if @numbering.has(a) and @numbering.has(b) {
        (@numbering.number(a) < @numbering.number(b))
          == (other.numbering.number(a) < other.numbering.number(b))
      }
    }
  }
}

proof fn links_settle_ranges(one: Hierarchy, other: Hierarchy) {
  require one.is_valid(), other.is_valid(), one.has_order_of(other), one.has_links_of(other)
  claim every category: Mark {
    if one.has(category) {
      one.range_count_of(category) == other.range_count_of(category)
    }
  } by {
    (mine, theirs) = (one.nodes[category].ranges, other.nodes[category].ranges)
    prove one.can_hold(mine) and other.can_hold(theirs)
    prove one.can_hold(theirs)
    prove every mark: Mark {
      if one.numbering.has(mark) {
        mine.covers(one.numbering.numbers, one.numbering.number(mark))
          == theirs.covers(one.numbering.numbers, one.numbering.number(mark))
      }
    } by {
      links_settle_cover(one, other, mark, category)
      links_settle_cover(other, one, mark, category)
      covers_alike(
        theirs,
        one.numbering.numbers,
        one.numbering.number(mark),
        other.numbering.numbers,
        other.numbering.number(mark),
      )
    }

    cover_settles_bounds(one.numbering, mine.bounds(), theirs.bounds())
  }
}

proof fn links_settle_cover(one: Hierarchy, other: Hierarchy, mark: Mark, category: Mark) {
  require one.is_valid(),
    other.is_valid(),
    one.has_links_of(other),
    one.has(mark) == other.has(mark)
  claim if one.is_covered(mark, category) { other.is_covered(mark, category) }

  each_link_is_covered(other)
  if one.is_covered(mark, category) {
    holds_above(one, mark, category, each => other.is_covered(mark, each))
  }
}

// The last bound of either list is the last mark that differs from the next, so they're the same.
proof fn cover_settles_bounds(numbering: Numbering, a: [Mark], b: [Mark]) {
  numbers = numbering.numbers

  require numbering.is_valid(),
    is_rising(a, numbers),
    is_rising(b, numbers),
    a.size % 2 == b.size % 2
  require every bound in a { numbering.has(bound) }
  require every bound in b { numbering.has(bound) }
  require every mark: Mark {
    if numbering.has(mark) {
      rank(a, numbers, numbers[mark]) % 2 == rank(b, numbers, numbers[mark]) % 2
    }
  }

  claim a.size == b.size

  decreases a.size

  if a.size > 0 { has_no_higher_bound(numbering, a, b) }
  if b.size > 0 { has_no_higher_bound(numbering, b, a) }
  if a.size > 0 {
    cover_settles_bounds(numbering, a[..a.size - 1], b[..b.size - 1])
  }
}

proof fn has_no_higher_bound(numbering: Numbering, a: [Mark], b: [Mark]) {
  numbers = numbering.numbers

  require is_rising(a, numbers), is_rising(b, numbers), a.size > 0, a.size % 2 == b.size % 2

  last = numbers[a[a.size - 1]]

  require rank(a, numbers, last) % 2 == rank(b, numbers, last) % 2

  claim b.size > 0 and last <= numbers[b[b.size - 1]]
}
