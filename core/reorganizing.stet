// The edits that remove categories which are in use. Each changes the ranges of an ancestor once
// for all of a category's children, where a loop of links and unlinks would copy them for each.
part of hierarchy

// Removes a category, and passes its children to all of its parents.
pub fn Hierarchy.dissolve(edit self, category: Mark) {
  @pass_children(category, copy @parents(category))
  @remove(category)
}

// Returns a third category that's beneath one of these two and above the other, if there is one.
pub fn Hierarchy.between(self, a: Mark, b: Mark) -> Mark? {
  (lower, upper) = if @is_under(a, b) { (a, b) } else { (b, a) }
  try @parents(lower).first_where(parent => parent != upper and @is_under(parent, upper))
}

// Removes a category, and gives its parents and children to another. None may be between the two.
pub fn Hierarchy.merge(edit self, category: Mark, survivor: Mark) {
  // These go first, so that the unlink takes nothing from any ancestor above the category.
  for parent in copy @parents(category) {
    if parent != survivor { _ = @link(survivor, parent) }
  }

  _ = @unlink(survivor, category)

  // If the survivor has all the children already, its ancestors' ranges needn't change.
  if @children(category).any(child => not @is_under(child, survivor)) {
    _ = @link(category, survivor)
  }

  @pass_children(category, [survivor])
  @remove(category)
}

// Puts some heirs in a category's place, as parents of its children. Each heir has to be above all
// the children, and each parent at or above an heir, so that only the category's own ranges change.
fn Hierarchy.pass_children(edit self, category: Mark, heirs: [Mark]) {
  gone = Set.of([category])
  children = replace(edit @nodes[category].children, Set())
  for child in children {
    @nodes[child].parents = replaced(@parents(child), gone, heirs)
  }

  for heir in heirs { @nodes[heir].children.add_all(children) }
  @nodes[category].ranges = @block(category)
}
