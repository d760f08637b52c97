// Removing a category along with the descendants that have no other route up.
//
// For a large branch, it works out the new ranges first, from a hierarchy that's still whole, and
// writes each list once. A small one goes a category at a time, so that no long list is copied.
part of hierarchy

// The most categories that can be under the root of a small branch.
const small_branch = 16

pub type Branch {
  pub readonly root: Mark,
  // The root, and each descendant whose parents all go, in the order of their numbers.
  pub readonly gone: List<Mark>,
  // The other descendants, and those of them that have a parent outside, which keep the rest.
  kept: List<Mark>,
  entrances: List<Mark>,
}

pub fn Hierarchy.branch(self, root: Mark) -> Branch {
  claim result.root == root
  claim if @is_valid() and @has(root) { @has_branch(result) }

  entrances = @entrances(root).filter(entrance => entrance != root)
  reached = @ranges_of_all(entrances)
  numbers = @numbering.numbers
  under = @all_under(root)
  gone = under.filter(mark => not reached.has(numbers, numbers[mark]))
  kept = under.filter(mark => reached.has(numbers, numbers[mark]))
  prove if @is_valid() { is_rising(gone, numbers) }
  prove if @is_valid() {
    every mark: Mark {
      entrances.has(mark) == (mark != root and @is_entrance(root, mark))
    }
  }

  prove if @is_valid() {
    every mark: Mark {
      gone.has(mark) == (under.has(mark) and not reached.covers_mark(numbers, mark))
    }
  }

  prove if @is_valid() {
    every mark: Mark {
      kept.has(mark) == (under.has(mark) and reached.covers_mark(numbers, mark))
    }
  }

  Branch { root, gone, kept, entrances }
}

pub fn Hierarchy.remove_branch(edit self, branch: Branch) {
  claim @drops_marks(old self, branch.gone)

  spec is_sound = (old self).is_valid() and (old self).has_branch(branch)
  claim if is_sound { @is_valid() and @drops_links_of(old self, branch.gone) }

  if branch.gone.size + branch.kept.size <= small_branch {
    @remove_one_by_one(branch.gone)
  } else {
    @remove_at_once(branch)
  }
}

fn Hierarchy.remove_one_by_one(edit self, gone: [Mark]) {
  claim @drops_marks(old self, gone)

  spec is_sound = (old self).is_valid()
    and gone.all_distinct(mark => mark)
    and every mark in gone { (old self).has(mark) }
  claim if is_sound { @is_valid() and @drops_links_of(old self, gone) }

  // With children first, only the links of those that stay need an unlink, which can cost far more.
  in_order = gone.sorted_by(upper => gone.count(lower => @is_under(lower, upper)))
  for done, category in in_order {
    invariant @drops_marks(old self, in_order[..done])
    invariant if is_sound { @is_valid() and @drops_links_of(old self, in_order[..done]) }

    @unlink_children(category)
    @remove(category)
  }
}

fn Hierarchy.unlink_children(edit self, category: Mark) {
  claim identical(@numbering, old @numbering)
  claim if (old self).is_valid() { @is_valid() and @passes_links(old self, category, []) }

  children = @children(category).keys()
  prove every child: Mark { children.has(child) == @nodes[category].children.has(child) }
  prove if @is_valid() {
    every child: Mark { children.has(child) == @has_link(child, category) }
  }

  for done, child in children {
    invariant if (old self).is_valid() {
      @is_valid() and every a: Mark {
        every b: Mark {
          @has_link(a, b)
            == ((old self).has_link(a, b) and not (b == category and children[..done].has(a)))
        }
      }
    }

    _ = @unlink(child, category)
  }
}

fn Hierarchy.remove_at_once(edit self, branch: Branch) {
  claim @drops_marks(old self, branch.gone)

  spec is_sound = (old self).is_valid() and (old self).has_branch(branch)
  claim if is_sound { @is_valid() and @drops_links_of(old self, branch.gone) }

  proof if is_sound { branch_is_closed(self, branch) }
  stand_ins = @stand_ins(branch.gone)
  @write_ranges(@mended_ranges(branch, stand_ins))
  _ = @detach(branch.root)
  spec detached = self
  @drop_parents(branch.kept, stand_ins)
  prove every mark: Mark {
    if is_sound and mark < @nodes.size and not branch.gone.has(mark) {
      (old self).is_node_after(branch, mark, @nodes[mark])
    }
  } by {
    parents_are_distinct(old self, mark)
    prove detached.nodes[mark].parents == (old self).nodes[mark].parents
    prove @nodes[mark].parents.all_distinct(parent => parent)
  }

  @free_all(branch.gone)
  proof if is_sound { removing_branch_is_exact(old self, self, branch) }
}

fn Hierarchy.write_ranges(edit self, mended: Map<Mark, Ranges>) {
  claim identical(@numbering, old @numbering) and @writes_ranges(old self, mended, [])

  for category, ranges in mended {
    invariant @writes_ranges(old self, mended, _rest.keys())

    @nodes[category].ranges = ranges
  }
}

// Has some children forget those of their parents that are going, which are those with a stand-in.
fn Hierarchy.drop_parents(edit self, children: [Mark], stand_ins: Map<Mark, Mark>) {
  claim identical(@numbering, old @numbering) and @drops_parents(old self, children, stand_ins)

  for child in children {
    @nodes[child].parents.retain(parent => not stand_ins.has(parent))
  }
}

fn Hierarchy.free_all(edit self, gone: [Mark]) {
  spec is_sound = (old @numbering).is_valid()
    and gone.all_distinct(mark => mark)
    and every mark in gone { (old @numbering).has(mark) }
  claim @drops_marks(old self, gone) and @clears_nodes(old self, gone)
  claim if is_sound { @numbering.is_valid() }

  for mark in gone { @free(mark) }
}

// Gives each mark that goes the nearest one below it that stays, which replaces it as a bound.
fn Hierarchy.stand_ins(self, gone: [Mark]) -> Map<Mark, Mark> {
  spec is_sound = @numbering.is_valid()
    and is_rising(gone, @numbering.numbers)
    and every mark in gone { @has(mark) }
  claim if is_sound { @are_stand_ins(result, gone) }

  var stand_ins = Map<Mark, Mark>()
  for done, mark in gone {
    invariant every each: Mark { stand_ins.has(each) == gone[..done].has(each) }
    invariant if is_sound {
      every each: Mark {
        if stand_ins.get(each) is some(stand_in) { @stands_in(stand_in, each, gone) }
      }
    }

    previous = @numbering.previous(mark)
    stand_ins[mark] = stand_ins.get(previous) else previous
  }

  stand_ins
}

// Returns new ranges for each category that needs them. Those are above the branch, or above a
// category that inherits some of its numbers. The search stops at one whose ranges stay the same.
fn Hierarchy.mended_ranges(self, branch: Branch, stand_ins: Map<Mark, Mark>) -> Map<Mark, Ranges> {
  spec is_sound = @is_valid() and @has_branch(branch) and @are_stand_ins(stand_ins, branch.gone)
  claim if is_sound {
    every category: Mark {
      if @stays(branch, category) {
        @are_ranges_after(branch, category, result.get(category) else @nodes[category].ranges)
      } else {
        not result.has(category)
      }
    }
  }

  var mended = Map<Mark, Ranges>()
  var waiting = branch.gone.map(mark => @numbering.next(mark))
  waiting.extend(@parents(branch.root))
  while waiting.pop() is some(category) {
    invariant if is_sound { @is_mending(branch, mended, waiting) }

    spec (before, rest) = (mended, waiting)
    if stand_ins.has(category) or mended.has(category) { continue }
    ranges = @ranges_after(category, branch, stand_ins)
    if not ranges.has_bounds_of(@ranges(category)) { waiting.extend(@parents(category)) }
    mended[category] = ranges
    proof if is_sound {
      mends_one_more(self, branch, before, mended, category, rest, waiting)
    }
  }

  proof if is_sound { mends_all(self, branch, mended, waiting) }
  mended
}

fn Hierarchy.ranges_after(
  self,
  category: Mark,
  branch: Branch,
  stand_ins: Map<Mark, Mark>,
) -> Ranges {
  spec is_sound = @is_valid()
    and @has_branch(branch)
    and @are_stand_ins(stand_ins, branch.gone)
    and @stays(branch, category)
  claim if is_sound { @are_ranges_after(branch, category, result) }

  if not @is_under(branch.root, category) {
    proof if is_sound {
      stand_ins_cover_alike(self, branch.gone, stand_ins, @ranges(category).bounds())
    }

    return @ranges(category).with_stand_ins(stand_ins)
  }

  prove if is_sound { @are_nested(branch.root, branch.entrances) } by {
    prove every entrance in branch.entrances {
      branch.entrances.has(entrance) and @is_entrance(branch.root, entrance)
    }
  }

  var left = copy @ranges(category)
  left.overwrite(@ranges(branch.root), @numbering.numbers, false)
  kept = @ranges_kept(category, branch.root, branch.entrances)
  prove if is_sound { @can_hold(left) and @can_hold(kept) }
  left.overwrite(kept, @numbering.numbers, true)
  prove if is_sound { @can_hold(left) }
  prove if is_sound {
    every mark: Mark {
      if @numbering.has(mark) {
        left.covers_mark(@numbering.numbers, mark)
          == @is_left(category, branch.root, branch.entrances, mark)
      }
    }
  }

  proof if is_sound {
    stand_ins_cover_alike(self, branch.gone, stand_ins, left.bounds())
  }

  left.with_stand_ins(stand_ins)
}

// The claims above are written in terms of these.

pub spec fn Hierarchy.has_branch(self, branch: Branch) -> Bool {
  @has(branch.root)
    and is_rising(branch.gone, @numbering.numbers)
    and (every mark: Mark {
      branch.entrances.has(mark) == (mark != branch.root and @is_entrance(branch.root, mark))
    })
    and every mark: Mark {
      branch.gone.has(mark)
          == (@is_covered(mark, branch.root)
            and not any entrance in branch.entrances { @is_covered(mark, entrance) })
        and branch.kept.has(mark) == (@is_covered(mark, branch.root) and not branch.gone.has(mark))
    }
}

// This has the links that it had earlier, except for those to or from these categories.
pub spec fn Hierarchy.drops_links_of(self, earlier: Hierarchy, gone: [Mark]) -> Bool {
  every a: Mark {
    every b: Mark {
      @has_link(a, b) == (earlier.has_link(a, b) and not gone.has(a) and not gone.has(b))
    }
  }
}

pub spec fn Hierarchy.has_only_parents_in(self, child: Mark, marks: [Mark]) -> Bool {
  (any parent: Mark { @has_link(child, parent) }) and every parent: Mark {
    if @has_link(child, parent) { marks.has(parent) }
  }
}

// What goes is the root, and each category that has parents which all go.
pub proof fn branch_follows_links(hierarchy: Hierarchy, branch: Branch) {
  require hierarchy.is_valid(), hierarchy.has_branch(branch)
  claim branch.gone.all_distinct(mark => mark) and every mark in branch.gone { hierarchy.has(mark) }
  claim every mark: Mark {
    branch.gone.has(mark)
      == (mark == branch.root or hierarchy.has_only_parents_in(mark, branch.gone))
  } by {
    branch_is_closed(hierarchy, branch)
    if hierarchy.has_only_parents_in(mark, branch.gone) {
      prove every entrance in branch.entrances { not hierarchy.is_covered(mark, entrance) } by {
        prove entrance != mark and not hierarchy.covers_a_parent(mark, entrance)
      }
    }
  }
}
