// Dissolving and merging, which remove a category that's in use.
//
// Its children all pass to heirs that cover them already, so no ancestor's ranges change as they
// move. A link and an unlink for each child would visit all of that child's descendants.
part of hierarchy

// Removes a category, and passes its children to all of its parents.
pub fn Hierarchy.dissolve(edit self, category: Mark) {
  claim @drops_marks(old self, [category])

  spec is_sound = (old self).is_valid() and (old self).has(category)
  claim if is_sound { @is_valid() and @is_dissolved(old self, category) }

  prove if is_sound { @can_pass_children(category, @parents(category)) }
  @pass_children(category, copy @parents(category))
  @remove(category)
}

// Returns a third category that's beneath one of these two and above the other, if there is one.
pub fn Hierarchy.between(self, a: Mark, b: Mark) -> Mark? {
  spec is_sound = @is_valid() and @has(a) and @has(b)
  claim if is_sound {
    if result is some(third) {
      @is_between(third, a, b)
    } else {
      every third: Mark { not @is_between(third, a, b) }
    }
  }

  (lower, upper) = if @is_under(a, b) { (a, b) } else { (b, a) }
  proof if is_sound { finds_one_between(self, lower, upper) }

  // If there's none, this finds that out without going through a long list of parents.
  if not @has_parent_under(lower, upper, :other_than(upper)) { return none }
  proof if is_sound { each_link_is_covered(self) }
  try @parents(lower).first_where(parent => parent != upper and @is_under(parent, upper))
}

// Removes a category, and gives its parents and children to another. None may be between the two.
pub fn Hierarchy.merge(edit self, category: Mark, survivor: Mark) {
  claim @drops_marks(old self, [category])

  spec is_sound = (old self).is_valid() and (old self).can_merge(category, survivor)
  claim if is_sound { @is_valid() and @is_merged(old self, category, survivor) }

  @link_to_parents_of(category, survivor)
  spec linked = self
  @drop_child(category, survivor)
  proof if is_sound { frees_survivor(old self, linked, self, category, survivor) }

  // If the survivor has all the children already, its ancestors' ranges needn't change.
  spec freed = self
  if @children(category).any(child => not @is_under(child, survivor)) {
    _ = @link(category, survivor)
  } else {
    prove if is_sound {
      every child: Mark {
        if @has_link(child, category) {
          @children(category).has(child) and @is_covered(child, survivor)
        }
      }
    }
  }

  spec ready = self
  proof if is_sound {
    survivor_can_inherit(old self, freed, ready, category, survivor)
  }

  @pass_children(category, [survivor])
  spec passed = self
  @remove(category)
  proof if is_sound {
    merging_is_complete(old self, freed, ready, passed, self, category, survivor)
  }
}

fn Hierarchy.link_to_parents_of(edit self, category: Mark, survivor: Mark) {
  claim identical(@numbering, old @numbering)

  spec is_sound = (old self).is_valid() and (old self).can_merge(category, survivor)
  claim if is_sound {
    @is_valid() and @shares_parents(old self, category, survivor)
  }

  parents = @parents(category).filter(parent => parent != survivor)
  for done, parent in parents {
    invariant if is_sound {
      @is_valid() and @adds_links(old self, survivor, parents[..done])
    }

    invariant if is_sound {
      every mark: Mark {
        @is_covered(mark, survivor) == (old self).is_covered(mark, survivor)
          and @is_covered(mark, category) == (old self).is_covered(mark, category)
      }
    }

    prove if is_sound { (old self).has_link(category, parent) and parent != survivor }
    prove if is_sound {
      (old self).is_covered(category, parent)
        and not (old self).is_between(parent, category, survivor)
    }

    prove if is_sound {
      not @is_covered(parent, survivor) and not @is_covered(parent, category)
    }

    _ = @link(survivor, parent)
  }
}

// Removes any link to a category from a child that has all of its parents too. Only the category's
// own ranges change, so unlike `unlink`, this needn't visit the child's descendants.
fn Hierarchy.drop_child(edit self, category: Mark, child: Mark) {
  claim identical(@numbering, old @numbering)

  spec is_sound = (old self).is_valid() and (old self).has_parents_of(child, category)
  claim if is_sound { @is_valid() and @drops_links(old self, child, [category]) }

  if not @cut_link(child, category) { return }
  children = @children(category).keys()
  prove every other: Mark { children.has(other) == @nodes[category].children.has(other) }

  prove if is_sound {
    every other: Mark { children.has(other) == @has_link(other, category) }
  }

  proof if is_sound { block_covers_one(self, category) }
  @set_ranges(category, @ranges_of_all(children).union(@block(category), @numbering.numbers))
  proof if is_sound { dropping_is_exact(old self, self, category, child, children) }
}

// Puts some heirs in a category's place, as parents of its children. Each heir has to be above all
// the children, and each parent at or above an heir, so that only the category's own ranges change.
fn Hierarchy.pass_children(edit self, category: Mark, heirs: [Mark]) {
  claim identical(@numbering, old @numbering)

  spec is_sound = (old self).is_valid() and (old self).can_pass_children(category, heirs)
  claim if is_sound { @is_valid() and @passes_links(old self, category, heirs) }

  children = replace(edit @nodes[category].children, Set())
  spec emptied = self
  for child in children {
    invariant @nodes.size == emptied.nodes.size and every mark: Mark {
      if mark < @nodes.size {
        (node, was) = (@nodes[mark], emptied.nodes[mark])
        identical(node.ranges, was.ranges)
          and identical(node.children, was.children)
          and if children.has(mark) and not _rest.has(mark) {
            if was.parents.all_distinct(parent => parent) {
              is_replaced(node.parents, was.parents, [category], heirs)
                and node.parents.all_distinct(parent => parent)
            }
          } else {
            node.parents == was.parents
          }
      }
    }

    replace_gone(edit @nodes[child].parents, [category], heirs)
  }

  prove if is_sound { @passes_links(old self, category, heirs) }
  spec relinked = self
  for done, heir in heirs {
    invariant @nodes.size == relinked.nodes.size and every mark: Mark {
      if mark < @nodes.size {
        (node, was) = (@nodes[mark], relinked.nodes[mark])
        identical(node.ranges, was.ranges) and node.parents == was.parents and every child: Mark {
          node.children.has(child)
            == (was.children.has(child) or (children.has(child) and heirs[..done].has(mark)))
        }
      }
    }

    @nodes[heir].children.add_all(children)
  }

  prove if is_sound { @is_well_formed() }
  proof if is_sound { block_covers_one(self, category) }
  @set_ranges(category, @block(category))
  proof if is_sound { passing_is_exact(old self, self, category, heirs) }
}

// The claims above are written in terms of these.

// These marks are no longer in use, and no number has changed.
pub spec fn Hierarchy.drops_marks(self, earlier: Hierarchy, gone: [Mark]) -> Bool {
  @numbering.numbers == earlier.numbering.numbers
    and @numbering.renumberings == earlier.numbering.renumberings
    and every mark: Mark {
      @numbering.has(mark) == (earlier.numbering.has(mark) and not gone.has(mark))
    }
}

pub spec fn Hierarchy.is_between(self, third: Mark, a: Mark, b: Mark) -> Bool {
  third != a
    and third != b
    and ((@is_covered(a, third) and @is_covered(third, b))
      or (@is_covered(b, third) and @is_covered(third, a)))
}

pub spec fn Hierarchy.can_merge(self, a: Mark, b: Mark) -> Bool {
  @has(a) and @has(b) and a != b and every third: Mark { not @is_between(third, a, b) }
}

pub spec fn Hierarchy.is_dissolved(self, earlier: Hierarchy, category: Mark) -> Bool {
  every a: Mark {
    every b: Mark {
      @has_link(a, b)
        == (a != category
          and b != category
          and (earlier.has_link(a, b)
            or (earlier.has_link(a, category) and earlier.has_link(category, b))))
    }
  }
}

pub spec fn Hierarchy.is_merged(self, earlier: Hierarchy, category: Mark, survivor: Mark) -> Bool {
  every a: Mark {
    every b: Mark {
      @has_link(a, b)
        == (a != category
          and b != category
          and a != b
          and (earlier.has_link(a, b)
            or (a == survivor and earlier.has_link(category, b))
            or (b == survivor and earlier.has_link(a, category))))
    }
  }
}

// Dissolving doesn't change which of the other categories are under which.
pub proof fn dissolving_keeps_cover(earlier: Hierarchy, after: Hierarchy, category: Mark) {
  require earlier.is_valid(),
    after.is_valid(),
    after.drops_marks(earlier, [category]),
    after.is_dissolved(earlier, category)
  claim every mark: Mark {
    every ancestor: Mark {
      after.is_covered(mark, ancestor)
        == (earlier.is_covered(mark, ancestor) and mark != category and ancestor != category)
    }
  } by {
    each_link_is_covered(earlier)
    each_link_is_covered(after)
    if after.is_covered(mark, ancestor) {
      holds_above(after, mark, ancestor, other => earlier.is_covered(mark, other))
    } else if earlier.is_covered(mark, ancestor) and mark != category {
      holds_above(earlier, mark, ancestor, other => if other != category {
        after.is_covered(mark, other)
      } else {
        any child: Mark {
          earlier.has_link(child, category) and after.is_covered(mark, child)
        }
      })
    }
  }
}

// After a merge, whatever was under either category is under whatever was above either, and nothing
// else has changed.
pub proof fn merging_joins_cover(
  earlier: Hierarchy,
  after: Hierarchy,
  category: Mark,
  survivor: Mark,
) {
  require earlier.is_valid(), earlier.has(category), earlier.has(survivor), category != survivor
  require after.is_valid(),
    after.drops_marks(earlier, [category]),
    after.is_merged(earlier, category, survivor)
  claim every mark: Mark {
    every ancestor: Mark {
      after.is_covered(mark, ancestor)
        == (mark != category
          and ancestor != category
          and earlier.is_joined(category, survivor, mark, ancestor))
    }
  } by {
    merging_loses_nothing(earlier, after, category, survivor)
    each_link_is_covered(earlier)
    if after.is_covered(mark, ancestor) {
      holds_above(
        after,
        mark,
        ancestor,
        other => earlier.is_joined(category, survivor, mark, other),
      )
    } else if mark != category and ancestor != category and not earlier.is_covered(mark, ancestor) {
      prove not (after.is_covered(mark, survivor) and after.is_covered(survivor, ancestor))
    }
  }
}

pub spec fn Hierarchy.is_joined(self, a: Mark, b: Mark, mark: Mark, ancestor: Mark) -> Bool {
  @is_covered(mark, ancestor)
    or ((@is_covered(mark, a) or @is_covered(mark, b))
      and (@is_covered(a, ancestor) or @is_covered(b, ancestor)))
}
