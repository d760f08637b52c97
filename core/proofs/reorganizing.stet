part of hierarchy

proof fn each_link_is_covered(hierarchy: Hierarchy) {
  require hierarchy.is_valid()
  claim every child: Mark {
    every parent: Mark {
      if hierarchy.has_link(child, parent) { hierarchy.is_covered(child, parent) }
    }
  }
}

// Passing a category's children on.

spec fn Hierarchy.can_pass_children(self, category: Mark, heirs: [Mark]) -> Bool {
  @has(category)
    and (every heir in heirs {
      @has(heir) and heir != category and every child: Mark {
        if @has_link(child, category) { child != heir and @is_covered(child, heir) }
      }
    })
    and every parent: Mark {
      if @has_link(category, parent) {
        any heir in heirs { @is_covered(heir, parent) }
      }
    }
}

spec fn Hierarchy.passes_links(self, earlier: Hierarchy, category: Mark, heirs: [Mark]) -> Bool {
  every a: Mark {
    every b: Mark {
      @has_link(a, b)
        == (b != category
          and (earlier.has_link(a, b) or (earlier.has_link(a, category) and heirs.has(b))))
    }
  }
}

proof fn block_covers_one(hierarchy: Hierarchy, category: Mark) {
  numbering = hierarchy.numbering

  require hierarchy.is_well_formed(), hierarchy.has(category)

  block = hierarchy.block(category)
  claim hierarchy.can_hold(block)
  claim every mark: Mark {
    if numbering.has(mark) {
      block.covers_mark(numbering.numbers, mark) == (mark == category)
    }
  }
}

proof fn passing_is_exact(earlier: Hierarchy, after: Hierarchy, category: Mark, heirs: [Mark]) {
  require earlier.is_valid(), earlier.can_pass_children(category, heirs)
  require after.is_well_formed(),
    identical(after.numbering, earlier.numbering),
    after.passes_links(earlier, category, heirs)
  require every mark: Mark {
    every ancestor: Mark {
      after.is_covered(mark, ancestor)
        == if ancestor == category { mark == category } else { earlier.is_covered(mark, ancestor) }
    }
  }

  claim after.is_valid()

  prove after.is_ordered()
  prove every mark: Mark {
    every ancestor: Mark {
      if ancestor != mark {
        after.is_covered(mark, ancestor) == after.covers_a_parent(mark, ancestor)
      }
    }
  } by {
    prove earlier.follows_links(mark) and earlier.follows_links(category)
    prove every parent: Mark {
      if after.has_link(mark, parent) { parent != category and earlier.is_covered(mark, parent) }
    }

    if ancestor != category and earlier.has_link(mark, category) {
      prove if earlier.is_covered(category, ancestor) {
        any heir in heirs { earlier.is_covered(heir, ancestor) }
      }

      prove every heir in heirs { after.has_link(mark, heir) }
    }
  }
}

// Merging.

// A route up through a third category starts with a parent that's between the two as well.
proof fn finds_one_between(hierarchy: Hierarchy, lower: Mark, upper: Mark) {
  require hierarchy.is_valid()
  claim every third: Mark {
    if third != lower
        and third != upper
        and hierarchy.is_covered(lower, third)
        and hierarchy.is_covered(third, upper) {
      any parent in hierarchy.parents(lower) {
        parent != upper and hierarchy.is_covered(parent, upper)
      }
    }
  } by {
    prove hierarchy.covers_a_parent(lower, third)
  }
}

// The survivor has gained the category's parents, and that has put nothing new under the category.
spec fn Hierarchy.shares_parents(self, earlier: Hierarchy, category: Mark, survivor: Mark) -> Bool {
  every a: Mark {
    @is_covered(a, category) == earlier.is_covered(a, category) and every b: Mark {
      @has_link(a, b)
        == (earlier.has_link(a, b)
          or (a == survivor and b != survivor and earlier.has_link(category, b)))
    }
  }
}

// The survivor has gained the category's parents, and isn't its child.
spec fn Hierarchy.is_freed(self, earlier: Hierarchy, category: Mark, survivor: Mark) -> Bool {
  every a: Mark {
    every b: Mark {
      @has_link(a, b)
        == if a == survivor {
          b != survivor
            and b != category
            and (earlier.has_link(survivor, b) or earlier.has_link(category, b))
        } else {
          earlier.has_link(a, b)
        }
    }
  }
}

spec fn Hierarchy.has_parents_of(self, child: Mark, category: Mark) -> Bool {
  every parent: Mark {
    if @has_link(category, parent) { parent == child or @has_link(child, parent) }
  }
}

proof fn dropping_is_exact(
  earlier: Hierarchy,
  after: Hierarchy,
  category: Mark,
  child: Mark,
  children: [Mark],
) {
  require earlier.is_valid(),
    earlier.has_link(child, category),
    earlier.has_parents_of(child, category)
  require after.is_well_formed(),
    identical(after.numbering, earlier.numbering),
    after.drops_links(earlier, child, [category])
  require every other: Mark { children.has(other) == after.has_link(other, category) }
  require every mark: Mark {
    every ancestor: Mark {
      ancestor == category or after.is_covered(mark, ancestor) == earlier.is_covered(mark, ancestor)
    }
  }

  require every mark: Mark {
    after.is_covered(mark, category)
      == (mark == category or any other in children { earlier.is_covered(mark, other) })
  }

  claim after.is_valid()

  each_link_is_covered(earlier)
  prove every other in children {
    after.has_link(other, category) and earlier.is_covered(other, category)
  }

  prove every mark: Mark {
    every ancestor: Mark {
      if ancestor != mark {
        after.is_covered(mark, ancestor) == after.covers_a_parent(mark, ancestor)
      }
    }
  } by {
    if ancestor == category {
      // A route to the category is a link to it, or starts with a link toward one of its children.
      prove every other in children {
        if earlier.is_covered(mark, other) { after.covers_a_parent(mark, category) }
      } by {
        if mark != other {
          prove earlier.covers_a_parent(mark, other)
          prove every parent: Mark {
            if earlier.has_link(mark, parent) and earlier.is_covered(parent, other) {
              after.has_link(mark, parent) and after.is_covered(parent, category)
            }
          }
        }
      }

      prove every parent: Mark {
        if after.has_link(mark, parent) and after.is_covered(parent, category) {
          after.is_covered(mark, category)
        }
      } by {
        prove earlier.is_covered(mark, mark) and earlier.is_covered(mark, parent)
        prove parent != category or children.has(mark)
      }
    } else {
      // The child doesn't need the category to reach what's above it.
      prove earlier.follows_links(category)
      prove every parent: Mark {
        if earlier.has_link(category, parent) {
          after.has_link(child, parent) and parent != category
        }
      } by {
        prove earlier.is_covered(category, parent)
          and earlier.is_covered(child, category)
          and child != category
      }

      prove after.covers_a_parent(mark, ancestor) == earlier.covers_a_parent(mark, ancestor)
    }
  }

  links_give_order(after)
}

// With nothing between them, the survivor can only have been under the category by a direct link.
proof fn frees_survivor(
  earlier: Hierarchy,
  linked: Hierarchy,
  after: Hierarchy,
  category: Mark,
  survivor: Mark,
) {
  require earlier.is_valid(),
    linked.is_valid(),
    after.is_valid(),
    earlier.can_merge(category, survivor)
  require linked.shares_parents(earlier, category, survivor)
  require identical(after.numbering, linked.numbering),
    after.drops_links(linked, survivor, [category])
  claim after.is_freed(earlier, category, survivor) and not after.is_covered(survivor, category)

  each_link_is_covered(earlier)
  each_link_is_covered(linked)
  prove every parent: Mark {
    if after.has_link(survivor, parent) { not after.is_covered(parent, category) }
  } by {
    prove not earlier.is_between(parent, category, survivor)
    prove not linked.is_covered(parent, category)
    if after.is_covered(parent, category) {
      holds_above(after, parent, category, other => linked.is_covered(parent, other))
    }
  }

  prove after.follows_links(survivor)
}

proof fn survivor_can_inherit(
  earlier: Hierarchy,
  freed: Hierarchy,
  ready: Hierarchy,
  category: Mark,
  survivor: Mark,
) {
  require freed.is_freed(earlier, category, survivor), category != survivor
  require ready.is_valid(), ready.has(category), ready.has(survivor)
  require ready.adds_links(freed, category, [survivor])
    or (ready.has_links_of(freed) and every child: Mark {
      if ready.has_link(child, category) { ready.is_covered(child, survivor) }
    })

  claim ready.can_pass_children(category, [survivor])

  each_link_is_covered(ready)
  prove every parent: Mark {
    if ready.has_link(category, parent) { parent == survivor or ready.has_link(survivor, parent) }
  }

  prove every parent: Mark {
    if ready.has_link(category, parent) { ready.is_covered(survivor, parent) }
  }
}

proof fn merging_is_complete(
  earlier: Hierarchy,
  freed: Hierarchy,
  ready: Hierarchy,
  passed: Hierarchy,
  after: Hierarchy,
  category: Mark,
  survivor: Mark,
) {
  require earlier.is_well_formed(),
    freed.is_freed(earlier, category, survivor),
    category != survivor
  require ready.adds_links(freed, category, [survivor]) or ready.has_links_of(freed)
  require passed.passes_links(ready, category, [survivor]), category < passed.nodes.size
  require after.drops_links(passed, category, passed.parents(category))
  claim after.is_merged(earlier, category, survivor)
}

spec fn merged_mark(mark: Mark, category: Mark, survivor: Mark) -> Mark {
  if mark == category { survivor } else { mark }
}

proof fn merging_loses_nothing(
  earlier: Hierarchy,
  after: Hierarchy,
  category: Mark,
  survivor: Mark,
) {
  require earlier.is_valid(), earlier.has(survivor), category != survivor
  require after.is_valid(),
    after.drops_marks(earlier, [category]),
    after.is_merged(earlier, category, survivor)
  claim every mark: Mark {
    every ancestor: Mark {
      if earlier.is_covered(mark, ancestor) {
        after.is_covered(
          merged_mark(mark, category, survivor),
          merged_mark(ancestor, category, survivor),
        )
      }
    }
  } by {
    each_link_is_covered(after)
    start = merged_mark(mark, category, survivor)
    prove every child: Mark {
      every parent: Mark {
        if earlier.has_link(child, parent) {
          after.is_covered(
            merged_mark(child, category, survivor),
            merged_mark(parent, category, survivor),
          )
        }
      }
    }

    holds_above(
      earlier,
      mark,
      ancestor,
      other => after.is_covered(start, merged_mark(other, category, survivor)),
    )
  }
}
