part of hierarchy

spec fn Hierarchy.stays(self, branch: Branch, mark: Mark) -> Bool {
  @numbering.has(mark) and not branch.gone.has(mark)
}

// The only links that lead up out of what goes are the root's.
proof fn branch_is_closed(hierarchy: Hierarchy, branch: Branch) {
  require hierarchy.is_valid(), hierarchy.has_branch(branch)
  claim branch.gone.has(branch.root) and every mark in branch.gone {
    hierarchy.has(mark) and hierarchy.is_covered(mark, branch.root)
  }

  claim every child: Mark {
    every parent: Mark {
      if branch.gone.has(child) and hierarchy.has_link(child, parent) {
        branch.gone.has(parent) == (child != branch.root)
      }
    }
  } by {
    prove hierarchy.is_covered(child, child) and hierarchy.is_covered(child, parent)
  }

  claim every child: Mark {
    every parent: Mark {
      if branch.gone.has(parent) and hierarchy.has_link(child, parent) {
        branch.gone.has(child) or branch.kept.has(child)
      }
    }
  }
}

// What's under what, once the branch has gone.

// This only means something for two marks that stay.
spec fn Hierarchy.is_covered_after(self, branch: Branch, mark: Mark, ancestor: Mark) -> Bool {
  if @is_covered(branch.root, ancestor) {
    @is_left(ancestor, branch.root, branch.entrances, mark)
  } else {
    @is_covered(mark, ancestor)
  }
}

proof fn cover_after_shrinks(hierarchy: Hierarchy, branch: Branch) {
  require hierarchy.is_valid(), hierarchy.has_branch(branch)
  claim every mark: Mark {
    if hierarchy.has(mark) and not branch.gone.has(mark) {
      hierarchy.is_covered_after(branch, mark, mark)
    }
  }

  claim every mark: Mark {
    every ancestor: Mark {
      if hierarchy.is_covered_after(branch, mark, ancestor) { hierarchy.is_covered(mark, ancestor) }
    }
  }
}

proof fn cover_after_follows_links(
  hierarchy: Hierarchy,
  branch: Branch,
  mark: Mark,
  ancestor: Mark,
) {
  root = branch.root

  require hierarchy.is_valid(), hierarchy.has_branch(branch)
  require not branch.gone.has(mark), not branch.gone.has(ancestor), mark != ancestor

  claim hierarchy.is_covered_after(branch, mark, ancestor) == any parent: Mark {
    hierarchy.has_link(mark, parent)
      and not branch.gone.has(parent)
      and hierarchy.is_covered_after(branch, parent, ancestor)
  }

  branch_is_closed(hierarchy, branch)
  each_link_is_covered(hierarchy)
  prove hierarchy.follows_links(mark)

  if not hierarchy.is_covered(root, ancestor) {
    // A route up from what goes would pass through the root.
    prove every parent: Mark {
      if branch.gone.has(parent) { not hierarchy.is_covered(parent, ancestor) }
    } by {
      if hierarchy.is_covered(parent, ancestor) {
        holds_above(
          hierarchy,
          parent,
          ancestor,
          other => branch.gone.has(other) or hierarchy.is_covered(root, other),
        )
      }
    }
  } else if hierarchy.is_covered(mark, root) {
    // A route to an entrance is that entrance itself, or starts with a link to a parent that stays.
    prove every entrance in branch.entrances {
      if hierarchy.is_covered(mark, entrance) and hierarchy.enters_from(ancestor, root, entrance) {
        any parent: Mark {
          hierarchy.has_link(mark, parent)
            and not branch.gone.has(parent)
            and hierarchy.is_covered_after(branch, parent, ancestor)
        }
      }
    } by {
      prove entrance == mark or hierarchy.covers_a_parent(mark, entrance)
    }
  } else {
    prove every parent: Mark {
      if hierarchy.has_link(mark, parent) {
        not hierarchy.is_covered(parent, root) and not branch.gone.has(parent)
      }
    }

    prove every other: Mark {
      if not hierarchy.is_covered(other, root) {
        hierarchy.is_covered_after(branch, other, ancestor) == hierarchy.is_covered(other, ancestor)
      }
    }
  }
}

proof fn cover_after_passes_up(hierarchy: Hierarchy, branch: Branch, mark: Mark) {
  require hierarchy.is_valid(), hierarchy.has_branch(branch)
  claim every child: Mark {
    every parent: Mark {
      if hierarchy.has_link(child, parent)
          and not branch.gone.has(child)
          and hierarchy.is_covered_after(branch, mark, child) {
        branch.gone.has(parent) or hierarchy.is_covered_after(branch, mark, parent)
      }
    }
  } by {
    each_link_is_covered(hierarchy)
    cover_after_shrinks(hierarchy, branch)
    branch_is_closed(hierarchy, branch)
    prove hierarchy.is_covered(mark, child)
      and hierarchy.is_covered(child, parent)
      and hierarchy.is_covered(parent, parent)
    if hierarchy.is_covered(branch.root, parent) and not branch.gone.has(parent) {
      if hierarchy.is_covered(child, branch.root) {
        prove hierarchy.enters(branch.root, child, parent) and branch.entrances.has(child)
      } else if hierarchy.is_covered(mark, branch.root)
          and not hierarchy.is_covered(branch.root, child) {
        // The route from the mark to the child leaves the root's descendants by some entrance.
        holds_above(
          hierarchy,
          mark,
          child,
          other => hierarchy.is_covered(other, branch.root)
            or hierarchy.is_covered(branch.root, other)
            or any entrance in branch.entrances {
              hierarchy.is_covered(mark, entrance)
                and hierarchy.enters_from(other, branch.root, entrance)
            },
        )
      }
    }
  }
}

// Stand-ins.

// One mark stays, and all those after it go, as far as the other.
spec fn Hierarchy.stands_in(self, stand_in: Mark, mark: Mark, gone: [Mark]) -> Bool {
  @numbering.has(stand_in)
    and not gone.has(stand_in)
    and @numbering.number(stand_in) <= @numbering.number(mark)
    and every other: Mark {
      if @numbering.has(other)
          and @numbering.number(stand_in) < @numbering.number(other) <= @numbering.number(mark) {
        gone.has(other)
      }
    }
}

spec fn Hierarchy.are_stand_ins(self, stand_ins: Map<Mark, Mark>, gone: [Mark]) -> Bool {
  every mark: Mark {
    stand_ins.has(mark) == gone.has(mark)
      and if stand_ins.get(mark) is some(stand_in) { @stands_in(stand_in, mark, gone) }
  }
}

proof fn stand_ins_cover_alike(
  hierarchy: Hierarchy,
  gone: [Mark],
  stand_ins: Map<Mark, Mark>,
  bounds: [Mark],
) {
  (numbering, numbers, out) =
    (hierarchy.numbering, hierarchy.numbering.numbers, stood_in(bounds, stand_ins))

  require numbering.is_valid(), hierarchy.are_stand_ins(stand_ins, gone)
  require is_rising(bounds, numbers), every bound in bounds { numbering.has(bound) }

  claim is_rising(out, numbers) and out.size % 2 == bounds.size % 2
  claim every bound in out {
    numbering.has(bound)
      and not gone.has(bound)
      and bounds.size > 0
      and numbers[bound] <= numbers[bounds[bounds.size - 1]]
  }

  claim every mark: Mark {
    if numbering.has(mark) and not gone.has(mark) {
      rank(out, numbers, numbers[mark]) % 2 == rank(bounds, numbers, numbers[mark]) % 2
    }
  }

  decreases bounds.size

  if bounds.last() is some(last) {
    earlier = bounds[..bounds.size - 1]
    stand_ins_cover_alike(hierarchy, gone, stand_ins, earlier)
    (rest, stand_in) = (stood_in(earlier, stand_ins), stand_ins.get(last) else last)
    prove hierarchy.stands_in(stand_in, last, gone)
    prove every bound in rest { numbers[bound] <= numbers[stand_in] }
    prove every mark: Mark {
      if numbering.has(mark) and not gone.has(mark) {
        rank(out, numbers, numbers[mark]) % 2 == rank(bounds, numbers, numbers[mark]) % 2
      }
    }
  }
}

// Finding the ranges that change.

spec fn Hierarchy.are_ranges_after(self, branch: Branch, category: Mark, ranges: Ranges) -> Bool {
  opaque
  @can_hold(ranges)
    and (every bound in ranges.bounds() { not branch.gone.has(bound) })
    and every mark: Mark {
      if @stays(branch, mark) {
        ranges.covers_mark(@numbering.numbers, mark) == @is_covered_after(branch, mark, category)
      }
    }
}

spec fn Hierarchy.needs_mending(self, branch: Branch, category: Mark) -> Bool {
  category < @nodes.size and not @are_ranges_after(branch, category, @nodes[category].ranges)
}

spec fn is_found(mark: Mark, branch: Branch, mended: Map<Mark, Ranges>, waiting: [Mark]) -> Bool {
  branch.gone.has(mark) or mended.has(mark) or waiting.has(mark)
}

// The search has found the heirs, the root's parents, and the parents of each category that it
// changed.
spec fn Hierarchy.is_mending(
  self,
  branch: Branch,
  mended: Map<Mark, Ranges>,
  waiting: [Mark],
) -> Bool {
  (every mark in waiting { @numbering.has(mark) })
    and (every category: Mark {
      if mended.get(category) is some(ranges) {
        @stays(branch, category) and @are_ranges_after(branch, category, ranges)
      }
    })
    and (every mark in branch.gone {
      mark < @numbering.numbers.size and is_found(@numbering.next(mark), branch, mended, waiting)
    })
    and every lower: Mark {
      every upper: Mark {
        if @has_link(lower, upper)
            and (lower == branch.root or (mended.has(lower) and @needs_mending(branch, lower))) {
          is_found(upper, branch, mended, waiting)
        }
      }
    }
}

proof fn mends_one_more(
  hierarchy: Hierarchy,
  branch: Branch,
  before: Map<Mark, Ranges>,
  after: Map<Mark, Ranges>,
  category: Mark,
  rest: [Mark],
  waiting: [Mark],
) {
  require hierarchy.is_well_formed(),
    hierarchy.is_mending(branch, before, rest + [category]),
    not branch.gone.has(category)
  require after.get(category) is some(ranges)
    and hierarchy.are_ranges_after(branch, category, ranges)
  require every other: Mark {
    other == category or identical(after.get(other), before.get(other))
  }

  require waiting == rest + hierarchy.parents(category)
    or (waiting == rest and not hierarchy.needs_mending(branch, category))
  claim hierarchy.is_mending(branch, after, waiting)
}

// A category that needs mending is above an heir or the root, by a route on which they all need it.
proof fn mends_all(
  hierarchy: Hierarchy,
  branch: Branch,
  mended: Map<Mark, Ranges>,
  waiting: [Mark],
) {
  require hierarchy.is_valid(),
    hierarchy.has_branch(branch),
    hierarchy.is_mending(branch, mended, waiting),
    waiting.size == 0
  claim every category: Mark {
    if hierarchy.stays(branch, category) and not mended.has(category) {
      hierarchy.are_ranges_after(branch, category, hierarchy.nodes[category].ranges)
    }
  } by {
    prove every mark: Mark {
      if hierarchy.stays(branch, mark) {
        hierarchy.is_covered(mark, category) == hierarchy.is_covered_after(branch, mark, category)
      }
    } by {
      if hierarchy.is_covered(mark, category) {
        finds_what_loses(hierarchy, branch, mended, waiting, mark, category)
      }
    }

    prove every mark in branch.gone { not hierarchy.nodes[category].ranges.bounds().has(mark) } by {
      branch_is_closed(hierarchy, branch)
      next = hierarchy.numbering.next(mark)
      if hierarchy.is_covered(mark, category) != hierarchy.is_covered(next, category) {
        finds_what_ends_at(hierarchy, branch, mended, waiting, mark, next, category)
      }

      is_no_bound(hierarchy, hierarchy.nodes[category].ranges, mark, next)
    }
  }
}

proof fn finds_what_loses(
  hierarchy: Hierarchy,
  branch: Branch,
  mended: Map<Mark, Ranges>,
  waiting: [Mark],
  mark: Mark,
  ancestor: Mark,
) {
  require hierarchy.is_valid(),
    hierarchy.has_branch(branch),
    hierarchy.is_mending(branch, mended, waiting),
    waiting.size == 0
  require hierarchy.is_covered(mark, ancestor), not branch.gone.has(mark)
  claim is_found(ancestor, branch, mended, waiting)
    or hierarchy.is_covered_after(branch, mark, ancestor)

  branch_is_closed(hierarchy, branch)
  cover_after_passes_up(hierarchy, branch, mark)
  prove every other: Mark {
    if hierarchy.is_covered(mark, other) and not hierarchy.is_covered_after(branch, mark, other) {
      hierarchy.needs_mending(branch, other)
    }
  }

  holds_above(
    hierarchy,
    mark,
    ancestor,
    other => is_found(other, branch, mended, waiting)
      or hierarchy.is_covered_after(branch, mark, other),
  )
}

proof fn finds_what_ends_at(
  hierarchy: Hierarchy,
  branch: Branch,
  mended: Map<Mark, Ranges>,
  waiting: [Mark],
  mark: Mark,
  next: Mark,
  ancestor: Mark,
) {
  require hierarchy.is_valid(),
    hierarchy.has_branch(branch),
    hierarchy.is_mending(branch, mended, waiting),
    waiting.size == 0
  require branch.gone.has(mark), hierarchy.numbering.is_just_before(mark, next)
  require hierarchy.is_covered(mark, ancestor) != hierarchy.is_covered(next, ancestor)
  claim is_found(ancestor, branch, mended, waiting)

  numbering = hierarchy.numbering
  branch_is_closed(hierarchy, branch)
  each_link_is_covered(hierarchy)
  start = if hierarchy.is_covered(mark, ancestor) { mark } else { next }
  prove is_found(start, branch, mended, waiting)
  prove every other: Mark {
    if hierarchy.is_covered(start, other) and hierarchy.is_covered(other, ancestor) {
      hierarchy.needs_mending(branch, other)
    }
  } by {
    ranges = hierarchy.nodes[other].ranges
    prove hierarchy.is_covered(mark, other) != hierarchy.is_covered(next, other)
      and hierarchy.can_hold(ranges)
    if not ranges.bounds().has(mark) {
      covers_alike(
        ranges,
        numbering.numbers,
        numbering.number(mark),
        numbering.numbers,
        numbering.number(next),
      )
    }
  }

  holds_above(
    hierarchy,
    start,
    ancestor,
    other => is_found(other, branch, mended, waiting) or not hierarchy.is_covered(other, ancestor),
  )
}

// Removing it.

// The nodes are as they were, but have their mended ranges unless they're still waiting for them.
spec fn Hierarchy.writes_ranges(
  self,
  earlier: Hierarchy,
  mended: Map<Mark, Ranges>,
  waiting: [Mark],
) -> Bool {
  @nodes.size == earlier.nodes.size and every mark: Mark {
    if mark < @nodes.size {
      (node, was) = (@nodes[mark], earlier.nodes[mark])
      node.parents == was.parents
        and identical(node.children, was.children)
        and identical(
          node.ranges,
          if mended.has(mark) and not waiting.has(mark) { mended[mark] } else { was.ranges },
        )
    }
  }
}

// The nodes are as they were, except that these children have no parent with a stand-in.
spec fn Hierarchy.drops_parents(
  self,
  earlier: Hierarchy,
  children: [Mark],
  stand_ins: Map<Mark, Mark>,
) -> Bool {
  @nodes.size == earlier.nodes.size and every mark: Mark {
    if mark < @nodes.size {
      (node, was) = (@nodes[mark], earlier.nodes[mark])
      identical(node.children, was.children)
        and identical(node.ranges, was.ranges)
        and (if was.parents.all_distinct(parent => parent) {
          node.parents.all_distinct(parent => parent)
        })
        and every parent: Mark {
          node.parents.has(parent)
            == (was.parents.has(parent) and not (stand_ins.has(parent) and children.has(mark)))
        }
    }
  }
}

spec fn Hierarchy.clears_nodes(self, earlier: Hierarchy, gone: [Mark]) -> Bool {
  @nodes.size == earlier.nodes.size and every mark: Mark {
    if mark < @nodes.size {
      identical(@nodes[mark], if gone.has(mark) { Node {} } else { earlier.nodes[mark] })
    }
  }
}

spec fn Hierarchy.is_node_after(self, branch: Branch, mark: Mark, node: Node) -> Bool {
  (if @numbering.has(mark) {
    @are_ranges_after(branch, mark, node.ranges)
  } else {
    node.ranges.bounds().size == 0
  })
    and node.parents.all_distinct(parent => parent)
    and every other: Mark {
      node.parents.has(other) == (@has_link(mark, other) and not branch.gone.has(other))
        and node.children.has(other) == (@has_link(other, mark) and not branch.gone.has(other))
    }
}

proof fn removing_branch_is_exact(earlier: Hierarchy, after: Hierarchy, branch: Branch) {
  require earlier.is_valid(), earlier.has_branch(branch)
  require after.numbering.is_valid(),
    after.drops_marks(earlier, branch.gone),
    after.nodes.size == earlier.nodes.size
  require every mark: Mark {
    if mark < after.nodes.size {
      if branch.gone.has(mark) {
        identical(after.nodes[mark], Node {})
      } else {
        earlier.is_node_after(branch, mark, after.nodes[mark])
      }
    }
  }

  claim after.is_valid() and after.drops_links_of(earlier, branch.gone)

  cover_after_shrinks(earlier, branch)
  prove after.drops_links_of(earlier, branch.gone)
  prove every mark: Mark {
    every ancestor: Mark {
      after.is_covered(mark, ancestor)
        == (not branch.gone.has(mark)
          and not branch.gone.has(ancestor)
          and earlier.is_covered_after(branch, mark, ancestor))
    }
  }

  prove every mark: Mark {
    if mark < after.nodes.size {
      after.can_hold(after.nodes[mark].ranges)
        and (after.has(mark) or after.nodes[mark].ranges.bounds().size == 0)
    }
  } by {
    if earlier.stays(branch, mark) and not earlier.has(mark) {
      covers_something(after, after.nodes[mark].ranges)
    }
  }

  prove after.is_well_formed()
  prove every mark: Mark {
    every ancestor: Mark {
      if ancestor != mark {
        after.is_covered(mark, ancestor) == after.covers_a_parent(mark, ancestor)
      }
    }
  } by {
    if not branch.gone.has(mark) and not branch.gone.has(ancestor) {
      cover_after_follows_links(earlier, branch, mark, ancestor)
    }
  }

  links_give_order(after)
}

proof fn covers_something(hierarchy: Hierarchy, ranges: Ranges) {
  numbers = hierarchy.numbering.numbers

  require hierarchy.can_hold(ranges)

  claim if ranges.bounds().size > 0 {
    hierarchy.numbering.has(ranges.bounds()[1]) and ranges.covers_mark(numbers, ranges.bounds()[1])
  }
}
