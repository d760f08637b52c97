// Removing a category along with the descendants that have no other route up.
//
// It works out the new ranges first, from a hierarchy that's still whole, and writes each list
// once. Removing the categories one at a time would copy an ancestor's list for each.
part of hierarchy

pub type Branch {
  root: Mark,
  // The root, and each descendant whose parents all go, in the order of their numbers.
  pub readonly gone: List<Mark>,
  // The other descendants, and the links from outside that keep them.
  kept: List<Mark>,
  entrances: List<Link>,
}

pub fn Hierarchy.branch(self, root: Mark) -> Branch {
  entrances = @links_from_outside(root).filter(link => link.child != root)
  reached = @ranges_of_all(entrances.map(link => link.child))
  numbers = @numbering.numbers
  under = @all_under(root)
  Branch {
    root,
    gone: under.filter(mark => not reached.has(numbers, numbers[mark])),
    kept: under.filter(mark => reached.has(numbers, numbers[mark])),
    entrances,
  }
}

pub fn Hierarchy.remove_branch(edit self, branch: Branch) {
  stand_ins = @stand_ins(branch.gone)
  for category, ranges in @mended_ranges(branch, stand_ins) { @nodes[category].ranges = ranges }
  for parent in copy @parents(branch.root) { @nodes[parent].children.swap_remove(branch.root) }
  for child in branch.kept {
    @nodes[child].parents.retain(parent => not stand_ins.has(parent))
  }

  for mark in branch.gone {
    @numbering.remove(mark)
    @nodes[mark] = Node {}
  }

  @size -= branch.gone.size
}

// Gives each mark that goes the nearest one below it that stays, which replaces it as a bound.
fn Hierarchy.stand_ins(self, gone: [Mark]) -> Map<Mark, Mark> {
  var stand_ins = Map<Mark, Mark>()
  for mark in gone {
    previous = @numbering.previous(mark)
    stand_ins[mark] = stand_ins.get(previous) else previous
  }

  stand_ins
}

// Returns new ranges for each category that needs them. Those are above the branch, or above a
// category that inherits some of its numbers. The search stops at one whose ranges stay the same.
fn Hierarchy.mended_ranges(self, branch: Branch, stand_ins: Map<Mark, Mark>) -> Map<Mark, Ranges> {
  var mended = Map<Mark, Ranges>()
  var waiting = branch.gone.map(mark => @numbering.next(mark))
  waiting.extend(@parents(branch.root))
  while waiting.pop() is some(category) {
    if stand_ins.has(category) or mended.has(category) { continue }
    ranges = @ranges_after(category, branch, stand_ins)
    if ranges != @ranges(category) { waiting.extend(@parents(category)) }
    mended[category] = ranges
  }

  mended
}

fn Hierarchy.ranges_after(
  self,
  category: Mark,
  branch: Branch,
  stand_ins: Map<Mark, Mark>,
) -> Ranges {
  if not @is_under(branch.root, category) { return @ranges(category).with_stand_ins(stand_ins) }
  @ranges_left(category, branch.root, branch.entrances).with_stand_ins(stand_ins)
}
