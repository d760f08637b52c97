part of hierarchy

// Each list of ranges is in order, and each link is between categories, is made once and is known
// at both ends.
pub spec fn Hierarchy.is_well_formed(self) -> Bool {
  @numbering.is_valid()
    and @has_no_repeats()
    and (every mark: Mark {
      if @numbering.has(mark) { mark < @nodes.size }
    })
    and (every mark: Mark {
      if mark < @nodes.size {
        @can_hold(@nodes[mark].ranges) and (@has(mark) or @nodes[mark].ranges.bounds().size == 0)
      }
    })
    and every child: Mark {
      every parent: Mark {
        @has_link(child, parent) == (parent < @nodes.size and @nodes[parent].children.has(child))
          and if @has_link(child, parent) { @has(child) and @has(parent) and child != parent }
      }
    }
}

spec fn Hierarchy.has_no_repeats(self) -> Bool {
  opaque
  every mark: Mark {
    if mark < @nodes.size { @nodes[mark].parents.all_distinct(parent => parent) }
  }
}

proof fn parents_are_distinct(hierarchy: Hierarchy, child: Mark) {
  require hierarchy.has_no_repeats()
  claim if child < hierarchy.nodes.size {
    hierarchy.nodes[child].parents.all_distinct(parent => parent)
  }
}

proof fn keeps_no_repeats(earlier: Hierarchy, after: Hierarchy, child: Mark) {
  require earlier.has_no_repeats(), after.nodes.size == earlier.nodes.size, child < after.nodes.size
  require after.nodes[child].parents.all_distinct(parent => parent)
  require every mark: Mark {
    if mark < after.nodes.size and mark != child {
      after.nodes[mark].parents == earlier.nodes[mark].parents
    }
  }

  claim after.has_no_repeats()
}

spec fn Hierarchy.can_hold(self, ranges: Ranges) -> Bool {
  ranges.is_valid(@numbering.numbers) and every bound in ranges.bounds() { @numbering.has(bound) }
}

// Covering is a partial order on the categories.
spec fn Hierarchy.is_ordered(self) -> Bool {
  @is_antisymmetric() and every a: Mark {
    every b: Mark {
      every c: Mark {
        if @is_covered(a, b) and @is_covered(b, c) { @is_covered(a, c) }
      }
    }
  }
}

spec fn Hierarchy.is_antisymmetric(self) -> Bool {
  every a: Mark {
    every b: Mark {
      (@is_covered(a, b) and @is_covered(b, a)) == (a == b and @has(a))
        and if @is_covered(a, b) { @has(a) and @has(b) }
    }
  }
}

// The other categories that cover a mark are just those that cover one of its parents.
spec fn Hierarchy.follows_links(self, mark: Mark) -> Bool {
  every ancestor: Mark {
    if ancestor != mark {
      @is_covered(mark, ancestor) == @covers_a_parent(mark, ancestor)
    }
  }
}

spec fn Hierarchy.covers_a_parent(self, mark: Mark, ancestor: Mark) -> Bool {
  any parent: Mark { @has_link(mark, parent) and @is_covered(parent, ancestor) }
}

// The state in the middle of an edit, when the ranges lag behind one category's links.
pub spec fn Hierarchy.is_valid_but_for(self, edited: Mark) -> Bool {
  @is_well_formed()
    and @is_ordered()
    and every mark: Mark { mark == edited or @follows_links(mark) }
}

spec fn Hierarchy.has_ranges_of(self, earlier: Hierarchy) -> Bool {
  every a: Mark {
    every b: Mark { @is_covered(a, b) == earlier.is_covered(a, b) }
  }
}

spec fn Hierarchy.ancestor_count(self, mark: Mark) -> Int {
  opaque

  claim result >= 0

  range_list(0, @nodes.size).count(other => @is_above(other, mark))
}

spec fn Hierarchy.is_above(self, other: Int, mark: Mark) -> Bool {
  0 <= other <= u32.max_value() and @is_covered(mark, u32(other))
}

// What's true of a category, and passes from each child to its parents, is true of all that cover
// it. This is the one induction along the links, and it ends because a parent has fewer ancestors.
pub proof fn holds_above(
  hierarchy: Hierarchy,
  mark: Mark,
  ancestor: Mark,
  holds: fn(Mark) -> Bool,
) {
  require hierarchy.is_well_formed(), hierarchy.is_antisymmetric()
  require every other: Mark {
    if hierarchy.is_covered(mark, other) { hierarchy.follows_links(other) }
  }

  require hierarchy.is_covered(mark, ancestor), holds(mark)
  require every child: Mark {
    every parent: Mark {
      if hierarchy.is_covered(mark, child) and hierarchy.has_link(child, parent) and holds(child) {
        holds(parent)
      }
    }
  }

  claim holds(ancestor)
  decreases hierarchy.ancestor_count(mark)

  prove every parent: Mark {
    if hierarchy.has_link(mark, parent) and hierarchy.is_covered(parent, ancestor) {
      holds(ancestor)
    }
  } by {
    parent_has_fewer_ancestors(hierarchy, mark, parent)
    holds_above(hierarchy, parent, ancestor, holds)
  }
}

proof fn parent_has_fewer_ancestors(hierarchy: Hierarchy, mark: Mark, parent: Mark) {
  require hierarchy.is_well_formed(), hierarchy.is_antisymmetric()
  require hierarchy.follows_links(mark), hierarchy.has_link(mark, parent)
  claim every other: Mark {
    if hierarchy.is_covered(parent, other) { hierarchy.is_covered(mark, other) }
  }

  claim hierarchy.ancestor_count(parent) < hierarchy.ancestor_count(mark)

  count_grows(
    hierarchy.nodes.size,
    mark,
    other => hierarchy.is_above(other, parent),
    other => hierarchy.is_above(other, mark),
  )
}

proof fn has_route(hierarchy: Hierarchy, route: Route, from: Mark, to: Mark) {
  require hierarchy.has(from), hierarchy.is_route(route.marks, from, to)
  claim hierarchy.reaches(from, to)
}

proof fn cover_has_route(hierarchy: Hierarchy, mark: Mark, ancestor: Mark) {
  require hierarchy.is_valid(), hierarchy.is_covered(mark, ancestor)
  claim hierarchy.reaches(mark, ancestor)

  has_route(hierarchy, Route { marks: [mark] }, mark, mark)
  prove every child: Mark {
    every parent: Mark {
      every route: Route {
        if hierarchy.has_link(child, parent) and hierarchy.is_route(route.marks, mark, child) {
          hierarchy.reaches(mark, parent)
        }
      }
    }
  } by {
    has_route(hierarchy, Route { marks: route.marks + [parent] }, mark, parent)
  }

  holds_above(hierarchy, mark, ancestor, other => hierarchy.reaches(mark, other))
}

proof fn route_is_covered(hierarchy: Hierarchy, marks: [Mark], from: Mark, to: Mark) {
  require hierarchy.is_valid(), hierarchy.has(from), hierarchy.is_route(marks, from, to)
  claim hierarchy.is_covered(from, to)
  decreases marks.size

  if marks.size > 1 { route_is_covered(hierarchy, marks[1..], marks[1], to) }
}

// Listing what a category covers.

spec fn Hierarchy.lists_up_to(self, category: Mark, found: [Mark], last: Mark) -> Bool {
  is_rising(found, @numbering.numbers) and every mark: Mark {
    found.has(mark)
      == (@is_covered(mark, category) and @numbering.number(mark) <= @numbering.number(last))
  }
}

spec fn Hierarchy.is_in_range(self, category: Mark, pair: Int, mark: Mark) -> Bool {
  if category >= @nodes.size { return false }
  bounds = @nodes[category].ranges.bounds()
  0 <= pair
    and 2 * pair + 1 < bounds.size
    and @numbering.has(mark)
    and @numbering.number(bounds[2 * pair])
      <= @numbering.number(mark)
      <= @numbering.number(bounds[2 * pair + 1])
}

proof fn skips_to_range(hierarchy: Hierarchy, category: Mark, found: [Mark], pair: Int) {
  require hierarchy.is_well_formed(), category < hierarchy.nodes.size

  bounds = hierarchy.nodes[category].ranges.bounds()

  require 0 <= pair, 2 * pair + 1 < bounds.size
  require if pair == 0 {
    found.size == 0
  } else {
    hierarchy.lists_up_to(category, found, bounds[2 * pair - 1])
  }

  claim hierarchy.is_in_range(category, pair, bounds[2 * pair])
  claim hierarchy.lists_up_to(category, found, bounds[2 * pair])

  numbering = hierarchy.numbering
  prove every mark: Mark {
    if hierarchy.is_covered(mark, category)
        and numbering.number(mark) <= numbering.number(bounds[2 * pair]) {
      pair > 0 and numbering.number(mark) <= numbering.number(bounds[2 * pair - 1])
    }
  } by {
    rank_splits(bounds, numbering.numbers, numbering.number(mark))
  }
}

proof fn steps_along_range(
  hierarchy: Hierarchy,
  category: Mark,
  found: [Mark],
  pair: Int,
  mark: Mark,
) {
  require hierarchy.is_well_formed(), hierarchy.is_in_range(category, pair, mark)

  bounds = hierarchy.nodes[category].ranges.bounds()

  require mark != bounds[2 * pair + 1], hierarchy.lists_up_to(category, found, mark)

  next = hierarchy.numbering.next(mark)
  claim hierarchy.is_in_range(category, pair, next)
  claim hierarchy.lists_up_to(category, found + [next], next)

  numbering = hierarchy.numbering
  rank_splits(bounds, numbering.numbers, numbering.number(next))
}

proof fn lists_all(hierarchy: Hierarchy, category: Mark, found: [Mark]) {
  require hierarchy.is_well_formed(), category < hierarchy.nodes.size

  bounds = hierarchy.nodes[category].ranges.bounds()

  require if bounds.size == 0 {
    found.size == 0
  } else {
    hierarchy.lists_up_to(category, found, bounds[bounds.size - 1])
  }

  claim every mark: Mark { found.has(mark) == hierarchy.is_covered(mark, category) }
}

// The first mark that's covered after this one is the very next, or else starts the next range.
proof fn finds_next_covered(hierarchy: Hierarchy, category: Mark, mark: Mark) {
  numbering = hierarchy.numbering

  require hierarchy.is_well_formed(), numbering.has(mark), category < hierarchy.nodes.size

  bounds = hierarchy.nodes[category].ranges.bounds()
  next = numbering.next(mark)
  below = rank(bounds, numbering.numbers, numbering.number(next))
  claim if below % 2 == 0 and below < bounds.size {
    hierarchy.is_covered(numbering.next(bounds[below]), category)
  }

  claim every other: Mark {
    if hierarchy.is_covered(other, category) and numbering.number(mark) < numbering.number(other) {
      numbering.number(next) <= numbering.number(other)
        and if below % 2 == 0 {
          below < bounds.size
            and numbering.number(numbering.next(bounds[below])) <= numbering.number(other)
        }
    }
  }

  rank_splits(bounds, numbering.numbers, numbering.number(next))
  if below % 2 == 0 and below < bounds.size {
    first = numbering.next(bounds[below])
    prove numbering.number(bounds[below]) < numbering.number(bounds[below + 1])
    rank_splits(bounds, numbering.numbers, numbering.number(first))
  }
}

spec fn Hierarchy.is_parent_under(
  self,
  parent: Mark,
  child: Mark,
  ancestor: Mark,
  wanted: Wanted,
) -> Bool {
  @has_link(child, parent) and @is_covered(parent, ancestor) and match wanted {
    :whichever => true
    :other_than(mark) => parent != mark
    :outside(category) => not @is_covered(parent, category)
  }
}

// Adding a link.

// Each ancestor of the parent now also covers all that the child does.
pub spec fn Hierarchy.adds_cover(self, earlier: Hierarchy, child: Mark, parent: Mark) -> Bool {
  every mark: Mark {
    every ancestor: Mark {
      @is_covered(mark, ancestor)
        == (earlier.is_covered(mark, ancestor)
          or (earlier.is_covered(mark, child) and earlier.is_covered(parent, ancestor)))
    }
  }
}

// The ancestors that cover the child cover all that it does, and their parents do too or are
// waiting.
spec fn Hierarchy.is_covering(
  self,
  earlier: Hierarchy,
  child: Mark,
  parent: Mark,
  waiting: [Mark],
) -> Bool {
  (every mark in waiting { earlier.is_covered(parent, mark) })
    and (@is_covered(child, parent) or waiting.has(parent))
    and (every mark: Mark {
      every ancestor: Mark {
        @is_covered(mark, ancestor)
          == (earlier.is_covered(mark, ancestor)
            or (earlier.is_covered(mark, child)
              and earlier.is_covered(parent, ancestor)
              and @is_covered(child, ancestor)))
      }
    })
    and every lower: Mark {
      every upper: Mark {
        if earlier.is_covered(parent, lower)
            and @is_covered(child, lower)
            and earlier.has_link(lower, upper) {
          @is_covered(child, upper) or waiting.has(upper)
        }
      }
    }
}

proof fn covers_one_more(
  earlier: Hierarchy,
  before: Hierarchy,
  after: Hierarchy,
  child: Mark,
  parent: Mark,
  ancestor: Mark,
  rest: [Mark],
  waiting: [Mark],
) {
  require earlier.is_valid_but_for(child), earlier.has(child), not earlier.is_covered(parent, child)
  require before.is_covering(earlier, child, parent, rest + [ancestor])
  require every mark: Mark {
    waiting.has(mark) == (rest.has(mark) or earlier.has_link(ancestor, mark))
  }

  require every mark: Mark {
    every other: Mark {
      after.is_covered(mark, other)
        == (before.is_covered(mark, other)
          or (other == ancestor and earlier.is_covered(mark, child)))
    }
  }

  claim after.is_covering(earlier, child, parent, waiting)

  prove earlier.is_covered(parent, ancestor) and earlier.is_covered(child, child)

  links_are_covered(earlier, child)
}

proof fn links_are_covered(hierarchy: Hierarchy, edited: Mark) {
  require hierarchy.is_valid_but_for(edited)
  claim every child: Mark {
    every parent: Mark {
      if child != edited and hierarchy.has_link(child, parent) {
        hierarchy.is_covered(child, parent)
      }
    }
  }
}

proof fn covers_all_above(
  earlier: Hierarchy,
  after: Hierarchy,
  child: Mark,
  parent: Mark,
  waiting: [Mark],
) {
  require earlier.is_valid_but_for(child), not earlier.is_covered(parent, child)
  require after.is_covering(earlier, child, parent, waiting), waiting.size == 0
  claim after.adds_cover(earlier, child, parent)

  prove every ancestor: Mark {
    if earlier.is_covered(parent, ancestor) { after.is_covered(child, ancestor) }
  } by {
    holds_above(earlier, parent, ancestor, other => after.is_covered(child, other))
  }
}

// A change to one category's links leaves the ranges right for all the others.
proof fn changes_own_links(earlier: Hierarchy, after: Hierarchy, edited: Mark) {
  require earlier.is_valid_but_for(edited), after.is_well_formed(), after.has_ranges_of(earlier)
  require identical(after.numbering, earlier.numbering)
  require every a: Mark {
    every b: Mark {
      a == edited or after.has_link(a, b) == earlier.has_link(a, b)
    }
  }

  claim after.is_valid_but_for(edited)
}

proof fn linking_is_exact(earlier: Hierarchy, after: Hierarchy, child: Mark, parent: Mark) {
  require earlier.is_valid_but_for(child),
    earlier.has(child),
    earlier.has(parent),
    not earlier.is_covered(parent, child)
  require after.is_well_formed(), identical(after.numbering, earlier.numbering)
  require after.adds_links(earlier, child, [parent]), after.adds_cover(earlier, child, parent)
  claim after.is_valid_but_for(child)
  claim if earlier.is_valid() { after.is_valid() }

  prove after.is_ordered()
  prove earlier.is_covered(parent, parent)
    and earlier.is_covered(child, child)
    and after.has_link(child, parent)
  prove every mark: Mark {
    every ancestor: Mark {
      if earlier.follows_links(mark) and ancestor != mark {
        after.is_covered(mark, ancestor) == after.covers_a_parent(mark, ancestor)
      }
    }
  } by {
    // A new route from the mark is the new link, or starts with an old link toward the child.
    prove after.covers_a_parent(mark, ancestor)
      == (earlier.covers_a_parent(mark, ancestor)
        or ((mark == child or earlier.covers_a_parent(mark, child))
          and earlier.is_covered(parent, ancestor)))
  }
}

// Adding a category.

// A new category has some of its links. The ancestors of its host cover it from the start.
spec fn Hierarchy.is_placing(
  self,
  earlier: Hierarchy,
  category: Mark,
  host: Mark,
  linked: [Mark],
) -> Bool {
  @is_valid_but_for(category) and @adds_links(earlier, category, linked) and every mark: Mark {
    every ancestor: Mark {
      @is_covered(mark, ancestor)
        == if mark != category {
          earlier.is_covered(mark, ancestor)
        } else {
          ancestor == category
            or earlier.is_covered(host, ancestor)
            or any parent in linked { earlier.is_covered(parent, ancestor) }
        }
    }
  }
}

proof fn starts_beside_host(earlier: Hierarchy, after: Hierarchy, category: Mark, host: Mark) {
  numbering = after.numbering

  require earlier.is_valid(), earlier.numbering.has(host), numbering.is_valid(), after.has(category)
  require numbering.keeps_order_of(earlier.numbering), numbering.is_just_before(category, host)
  require every mark: Mark {
    earlier.numbering.has(mark) == (numbering.has(mark) and mark != category)
  }

  require after.nodes.size == max(earlier.nodes.size, category + 1)
  require every mark: Mark {
    if mark < after.nodes.size {
      if mark != category and mark < earlier.nodes.size {
        identical(after.nodes[mark], earlier.nodes[mark])
      } else {
        after.nodes[mark].parents.size == 0
          and after.nodes[mark].children.size == 0
          and after.nodes[mark].ranges.bounds()
            == if mark == category { [numbering.previous(mark), mark] } else { [] }
      }
    }
  }

  claim after.is_placing(earlier, category, host, [])

  prove after.has_links_of(earlier)
  prove every mark: Mark {
    if mark < earlier.nodes.size { after.can_hold(earlier.nodes[mark].ranges) }
  } by {
    prove earlier.can_hold(earlier.nodes[mark].ranges)
  }

  prove after.is_well_formed()
  prove every mark: Mark { after.is_covered(mark, category) == (mark == category) }

  // No bound comes between the new category and its host.
  prove every mark: Mark {
    every ancestor: Mark {
      if ancestor != category {
        after.is_covered(mark, ancestor)
          == earlier.is_covered(if mark == category { host } else { mark }, ancestor)
      }
    }
  } by {
    if numbering.has(mark) and ancestor < earlier.nodes.size {
      twin = if mark == category { host } else { mark }
      prove earlier.can_hold(earlier.nodes[ancestor].ranges)
      covers_alike(
        earlier.nodes[ancestor].ranges,
        earlier.numbering.numbers,
        earlier.numbering.number(twin),
        numbering.numbers,
        numbering.number(mark),
      )
    }
  }

  prove every mark: Mark {
    not earlier.is_covered(mark, category) and not earlier.is_covered(category, mark)
  }

  prove after.is_ordered()
  prove every mark: Mark {
    if mark != category { after.follows_links(mark) }
  } by {
    prove earlier.follows_links(mark)
  }
}

proof fn links_one_more(
  earlier: Hierarchy,
  before: Hierarchy,
  after: Hierarchy,
  category: Mark,
  host: Mark,
  linked: [Mark],
  parent: Mark,
) {
  require earlier.is_valid(), earlier.has(parent), not earlier.has(category)
  require before.is_placing(earlier, category, host, linked)
  require if before.has_link(category, parent) {
    identical(after, before)
  } else {
    after.is_valid_but_for(category)
      and after.adds_links(before, category, [parent])
      and after.adds_cover(before, category, parent)
  }

  claim after.is_placing(earlier, category, host, linked + [parent])

  prove every mark: Mark { before.is_covered(mark, category) == (mark == category) }
}

proof fn placing_is_exact(
  earlier: Hierarchy,
  after: Hierarchy,
  category: Mark,
  host: Mark,
  parents: [Mark],
) {
  require earlier.is_valid(), not earlier.has(category), host == top or parents.has(host)
  require after.is_placing(earlier, category, host, parents)
  claim after.is_valid()

  prove after.follows_links(category)
}

// Removing a link.

// The ranges are as they were when a category still had some other parents.
spec fn Hierarchy.has_stale_cover(self, category: Mark, former_parents: [Mark]) -> Bool {
  @is_valid_but_for(category)
    and @has(category)
    and (every parent in former_parents { @has(parent) and parent != category })
    and every ancestor: Mark {
      if ancestor != category {
        @is_covered(category, ancestor)
          == (@covers_a_parent(category, ancestor)
            or any parent in former_parents { @is_covered(parent, ancestor) })
      }
    }
}

proof fn leaves_stale_cover(earlier: Hierarchy, after: Hierarchy, category: Mark, parents: [Mark]) {
  require earlier.is_valid(),
    earlier.has(category),
    every parent in parents { earlier.has_link(category, parent) }
  require after.is_well_formed(), identical(after.numbering, earlier.numbering)
  require after.has_ranges_of(earlier), after.drops_links(earlier, category, parents)
  claim after.has_stale_cover(category, parents)

  changes_own_links(earlier, after, category)
  prove earlier.follows_links(category)
}

// A link's child is under a category, and its parent isn't.
spec fn Hierarchy.enters(self, category: Mark, child: Mark, parent: Mark) -> Bool {
  @has_link(child, parent) and @is_covered(child, category) and not @is_covered(parent, category)
}

spec fn Hierarchy.is_entrance(self, category: Mark, child: Mark) -> Bool {
  any parent: Mark { @enters(category, child, parent) }
}

spec fn Hierarchy.enters_from(self, ancestor: Mark, category: Mark, child: Mark) -> Bool {
  any parent: Mark {
    @enters(category, child, parent) and @is_covered(parent, ancestor)
  }
}

// These are all under a category, and one that covers another covers all that the other does.
spec fn Hierarchy.are_nested(self, category: Mark, marks: [Mark]) -> Bool {
  every lower in marks {
    @has(lower) and @is_covered(lower, category) and every upper in marks {
      every mark: Mark {
        if @is_covered(mark, lower) and @is_covered(lower, upper) { @is_covered(mark, upper) }
      }
    }
  }
}

// Whether an ancestor that no longer reaches the category still reaches a mark.
spec fn Hierarchy.stays_under(self, category: Mark, mark: Mark, ancestor: Mark) -> Bool {
  opaque
  (@is_covered(mark, ancestor) and not @is_covered(mark, category)) or any child: Mark {
    @is_covered(mark, child) and any parent: Mark {
      @enters(category, child, parent) and @is_covered(parent, ancestor)
    }
  }
}

spec fn Hierarchy.is_mended(self, earlier: Hierarchy, category: Mark, ancestor: Mark) -> Bool {
  earlier.is_covered(category, ancestor) and not @is_covered(category, ancestor)
}

// Only ancestors that lost the category have changed, and each of those is right. Their parents,
// and the category's former ones, are mended too, or are waiting, or needn't be.
spec fn Hierarchy.is_uncovering(
  self,
  earlier: Hierarchy,
  category: Mark,
  former_parents: [Mark],
  waiting: [Mark],
) -> Bool {
  (every mark in waiting { mark != category and earlier.is_covered(category, mark) })
    and (every ancestor: Mark {
      if @is_mended(earlier, category, ancestor) {
        ancestor != category and not earlier.covers_a_parent(category, ancestor)
      }
    })
    and (every mark: Mark {
      every ancestor: Mark {
        @is_covered(mark, ancestor)
          == if @is_mended(earlier, category, ancestor) {
            earlier.stays_under(category, mark, ancestor)
          } else {
            earlier.is_covered(mark, ancestor)
          }
      }
    })
    and (every parent in former_parents {
      waiting.has(parent) or @is_settled(earlier, category, parent)
    })
    and every lower: Mark {
      every upper: Mark {
        if @is_mended(earlier, category, lower) and earlier.has_link(lower, upper) {
          waiting.has(upper) or @is_settled(earlier, category, upper)
        }
      }
    }
}

spec fn Hierarchy.is_settled(self, earlier: Hierarchy, category: Mark, ancestor: Mark) -> Bool {
  @is_mended(earlier, category, ancestor) or earlier.covers_a_parent(category, ancestor)
}

// The ranges that the mending reads are the same as they were.
proof fn trusts_ranges(
  earlier: Hierarchy,
  now: Hierarchy,
  category: Mark,
  former_parents: [Mark],
  waiting: [Mark],
) {
  require earlier.has_stale_cover(category, former_parents)
  require now.is_uncovering(earlier, category, former_parents, waiting)
  claim every mark: Mark {
    every other: Mark {
      if earlier.is_covered(other, category)
          or not earlier.is_covered(mark, category)
          or now.is_covered(category, other) {
        now.is_covered(mark, other) == earlier.is_covered(mark, other)
      }
    }
  }

  claim every parent: Mark {
    if earlier.has_link(category, parent) { not earlier.is_covered(parent, category) }
  }
}

spec fn Hierarchy.is_left(
  self,
  ancestor: Mark,
  category: Mark,
  entrances: [Mark],
  mark: Mark,
) -> Bool {
  (@is_covered(mark, ancestor) and not @is_covered(mark, category)) or any entrance in entrances {
    @enters_from(ancestor, category, entrance) and @is_covered(mark, entrance)
  }
}

proof fn entrances_stay_nested(
  earlier: Hierarchy,
  now: Hierarchy,
  category: Mark,
  entrances: [Mark],
) {
  require earlier.is_ordered(), identical(now.numbering, earlier.numbering)
  require every child: Mark { entrances.has(child) == earlier.is_entrance(category, child) }
  require earlier.is_covered(category, category),
    every mark: Mark {
      every other: Mark {
        if earlier.is_covered(other, category) {
          now.is_covered(mark, other) == earlier.is_covered(mark, other)
        }
      }
    }

  claim now.are_nested(category, entrances)

  prove every entrance in entrances {
    entrances.has(entrance) and earlier.is_covered(entrance, category)
  }
}

proof fn leaves_what_stays(
  earlier: Hierarchy,
  now: Hierarchy,
  category: Mark,
  ancestor: Mark,
  entrances: [Mark],
) {
  require earlier.is_covered(category, category), now.has_links_of(earlier)
  require every child: Mark { entrances.has(child) == earlier.is_entrance(category, child) }

  require every mark: Mark {
    every other: Mark {
      if other == ancestor or earlier.is_covered(other, category) {
        now.is_covered(mark, other) == earlier.is_covered(mark, other)
      }
    }
  }

  claim every mark: Mark {
    now.is_left(ancestor, category, entrances, mark)
      == earlier.stays_under(category, mark, ancestor)
  }
}

proof fn uncovers_one_more(
  earlier: Hierarchy,
  before: Hierarchy,
  after: Hierarchy,
  category: Mark,
  former_parents: [Mark],
  ancestor: Mark,
  rest: [Mark],
  waiting: [Mark],
) {
  require earlier.has_stale_cover(category, former_parents),
    not earlier.covers_a_parent(category, ancestor)
  require before.is_uncovering(earlier, category, former_parents, rest + [ancestor])
  require every mark: Mark {
    waiting.has(mark) == (rest.has(mark) or earlier.has_link(ancestor, mark))
  }

  require every mark: Mark {
    after.is_covered(mark, ancestor) == earlier.stays_under(category, mark, ancestor)
  }

  require every mark: Mark {
    every other: Mark {
      other == ancestor or after.is_covered(mark, other) == before.is_covered(mark, other)
    }
  }

  claim after.is_uncovering(earlier, category, former_parents, waiting)

  prove ancestor != category and earlier.is_covered(category, ancestor)
  prove not earlier.stays_under(category, category, ancestor)
  prove every other: Mark {
    after.is_mended(earlier, category, other)
      == (other == ancestor or before.is_mended(earlier, category, other))
  }

  links_are_covered(earlier, category)
}

proof fn uncovering_is_exact(
  earlier: Hierarchy,
  after: Hierarchy,
  category: Mark,
  former_parents: [Mark],
  waiting: [Mark],
) {
  require earlier.has_stale_cover(category, former_parents), waiting.size == 0
  require after.is_well_formed(),
    after.has_links_of(earlier),
    identical(after.numbering, earlier.numbering)
  require after.is_uncovering(earlier, category, former_parents, waiting)
  claim after.is_valid()

  links_are_covered(earlier, category)
  prove every parent in former_parents {
    every ancestor: Mark {
      if earlier.is_covered(parent, ancestor) { after.is_settled(earlier, category, ancestor) }
    }
  } by {
    prove earlier.is_covered(parent, parent)
      and earlier.is_covered(category, parent)
      and not earlier.is_covered(parent, category)
    holds_above(earlier, parent, ancestor, other => after.is_settled(earlier, category, other))
  }

  prove every mark: Mark {
    every ancestor: Mark {
      if after.is_covered(mark, ancestor) { earlier.is_covered(mark, ancestor) }
    }
  }

  prove every mark: Mark {
    every ancestor: Mark {
      if ancestor != mark {
        after.is_covered(mark, ancestor) == after.covers_a_parent(mark, ancestor)
      }
    }
  } by {
    if after.is_mended(earlier, category, ancestor) {
      stays_by_a_parent(earlier, category, former_parents, mark, ancestor)
    } else {
      prove after.covers_a_parent(mark, ancestor) == earlier.covers_a_parent(mark, ancestor)
    }
  }

  links_give_order(after)
}

proof fn stays_by_a_parent(
  hierarchy: Hierarchy,
  category: Mark,
  former_parents: [Mark],
  mark: Mark,
  ancestor: Mark,
) {
  require hierarchy.has_stale_cover(category, former_parents), mark != ancestor
  require ancestor != category,
    hierarchy.is_covered(category, ancestor),
    not hierarchy.covers_a_parent(category, ancestor)
  claim hierarchy.stays_under(category, mark, ancestor) == any parent: Mark {
    hierarchy.has_link(mark, parent) and hierarchy.stays_under(category, parent, ancestor)
  }

  prove every other: Mark {
    if hierarchy.stays_under(category, other, ancestor) { hierarchy.is_covered(other, ancestor) }
  } by {
    links_are_covered(hierarchy, category)
  }

  if mark == category {
    // Any route from the category itself starts with a parent, and the ancestor covers none.
    prove not hierarchy.stays_under(category, mark, ancestor)
  } else if hierarchy.is_covered(mark, category) {
    // A route to an entrance is that entrance itself, or starts with a link to a parent.
    prove hierarchy.follows_links(mark) and hierarchy.is_covered(mark, mark)
    prove every child: Mark {
      every outside: Mark {
        if hierarchy.is_covered(mark, child)
            and hierarchy.enters(category, child, outside)
            and hierarchy.is_covered(outside, ancestor) {
          any parent: Mark {
            hierarchy.has_link(mark, parent) and hierarchy.stays_under(category, parent, ancestor)
          }
        }
      }
    } by {
      if child == mark {
        prove hierarchy.stays_under(category, outside, ancestor)
      } else {
        prove hierarchy.covers_a_parent(mark, child)
      }
    }
  } else {
    prove hierarchy.follows_links(mark)
    prove every parent: Mark {
      if hierarchy.has_link(mark, parent) { not hierarchy.is_covered(parent, category) }
    }
  }
}

proof fn links_give_order(hierarchy: Hierarchy) {
  require hierarchy.is_well_formed(),
    hierarchy.is_antisymmetric(),
    every mark: Mark { hierarchy.follows_links(mark) }
  claim hierarchy.is_ordered()

  prove every a: Mark {
    every b: Mark {
      every c: Mark {
        if hierarchy.is_covered(a, b) and hierarchy.is_covered(b, c) { hierarchy.is_covered(a, c) }
      }
    }
  } by {
    holds_above(
      hierarchy,
      a,
      b,
      other => not hierarchy.is_covered(other, c) or hierarchy.is_covered(a, c),
    )
  }
}

// Removing a category.

// A category has lost its parents, and some of them have lost it as a child.
spec fn Hierarchy.is_detaching(self, earlier: Hierarchy, category: Mark, done: [Mark]) -> Bool {
  @nodes.size == earlier.nodes.size and every mark: Mark {
    if mark < @nodes.size {
      (node, was) = (@nodes[mark], earlier.nodes[mark])
      identical(node.ranges, was.ranges)
        and node.parents == (if mark == category { [] } else { was.parents })
        and every child: Mark {
          node.children.has(child)
            == (was.children.has(child) and not (child == category and done.has(mark)))
        }
    }
  }
}

proof fn detaching_leaves_stale_cover(
  earlier: Hierarchy,
  after: Hierarchy,
  category: Mark,
  parents: [Mark],
) {
  require earlier.is_valid(), earlier.has(category), parents == earlier.parents(category)
  require identical(after.numbering, earlier.numbering),
    after.is_detaching(earlier, category, parents)
  claim after.drops_links(earlier, category, parents) and after.has_stale_cover(category, parents)

  leaves_stale_cover(earlier, after, category, parents)
}

proof fn covers_only_itself(hierarchy: Hierarchy, category: Mark) {
  require hierarchy.is_valid(), hierarchy.has(category)
  require every child: Mark { not hierarchy.has_link(child, category) }
  claim every other: Mark { hierarchy.is_covered(other, category) == (other == category) } by {
    if hierarchy.is_covered(other, category) and other != category {
      holds_above(hierarchy, other, category, mark => mark != category)
    }
  }
}

proof fn linking_keeps_stale_cover(
  earlier: Hierarchy,
  after: Hierarchy,
  category: Mark,
  parent: Mark,
  former_parents: [Mark],
) {
  require earlier.has_stale_cover(category, former_parents), earlier.has(parent), parent != category
  require every other: Mark { earlier.is_covered(other, category) == (other == category) }
  require after.is_valid_but_for(category), identical(after.numbering, earlier.numbering)
  require after.adds_links(earlier, category, [parent]), after.adds_cover(earlier, category, parent)
  claim after.has_stale_cover(category, former_parents)

  prove every mark: Mark {
    every ancestor: Mark {
      mark == category or after.is_covered(mark, ancestor) == earlier.is_covered(mark, ancestor)
    }
  }

  prove after.has_link(category, parent)
  prove every ancestor: Mark {
    after.covers_a_parent(category, ancestor)
      == (earlier.covers_a_parent(category, ancestor) or earlier.is_covered(parent, ancestor))
  }
}

// A range that ended at a mark would cover just one of it and the next, and so would one that began
// there.
proof fn is_no_bound(hierarchy: Hierarchy, ranges: Ranges, mark: Mark, next: Mark) {
  numbering = hierarchy.numbering

  require hierarchy.can_hold(ranges), numbering.is_just_before(mark, next)
  require ranges.covers_mark(numbering.numbers, mark) == ranges.covers_mark(numbering.numbers, next)

  claim not ranges.bounds().has(mark)

  rank_splits(ranges.bounds(), numbering.numbers, numbering.number(mark))
  rank_splits(ranges.bounds(), numbering.numbers, numbering.number(next))
  if ranges.bounds().find(mark) is some(at) {
    prove rank(ranges.bounds(), numbering.numbers, numbering.number(mark)) == at
  }
}

proof fn removing_is_exact(inherited: Hierarchy, after: Hierarchy, category: Mark, heir: Mark) {
  require inherited.is_valid(), inherited.has(category)
  require inherited.numbering.is_just_before(category, heir)
  require every other: Mark {
    inherited.has_link(category, other) == (other == heir and heir != top)
      and not inherited.has_link(other, category)
  }

  require after.numbering.is_valid(), after.numbering.numbers == inherited.numbering.numbers
  require every mark: Mark {
    after.numbering.has(mark) == (inherited.numbering.has(mark) and mark != category)
  }

  require after.nodes.size == inherited.nodes.size, identical(after.nodes[category], Node {})
  require every mark: Mark {
    if mark < after.nodes.size and mark != category {
      (node, was) = (after.nodes[mark], inherited.nodes[mark])
      identical(node.ranges, was.ranges) and node.parents == was.parents and every child: Mark {
        node.children.has(child)
          == (was.children.has(child) and not (child == category and mark == heir))
      }
    }
  }

  claim after.is_valid() and after.drops_links(inherited, category, [heir])

  covers_only_itself(inherited, category)
  prove inherited.follows_links(category)
  prove every mark: Mark {
    if mark < after.nodes.size { after.can_hold(after.nodes[mark].ranges) }
  } by {
    if mark != category {
      // Every other category now covers both or neither.
      prove inherited.is_covered(category, mark) == inherited.is_covered(heir, mark)
      is_no_bound(inherited, inherited.nodes[mark].ranges, category, heir)
    }
  }

  prove after.drops_links(inherited, category, [heir])
  prove after.is_well_formed()
  prove every mark: Mark {
    every ancestor: Mark {
      after.is_covered(mark, ancestor)
        == (inherited.is_covered(mark, ancestor) and mark != category)
    }
  }

  prove after.is_ordered()
  prove every mark: Mark { after.follows_links(mark) } by { prove inherited.follows_links(mark) }
}
