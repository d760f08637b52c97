// The edits that remove categories which are in use. Each changes the ranges of an ancestor once
// for all of a category's children, where a loop of links and unlinks would copy them for each.
part of hierarchy

// Removes a category, and passes its children to all of its parents.
pub fn Hierarchy.dissolve(edit self, category: Mark) {
  @pass_children(category, copy @parents(category))
  @remove(category)
}

// Puts some of a category's parents in its place, as parents of its children. Every other parent
// has to be above one of those heirs, so that only the category's own ranges change.
fn Hierarchy.pass_children(edit self, category: Mark, heirs: [Mark]) {
  gone = Set.of([category])
  children = replace(edit @nodes[category].children, Set())
  for child in children {
    @nodes[child].parents = replaced(@parents(child), gone, heirs)
  }

  for heir in heirs { @nodes[heir].children.add_all(children) }
  @nodes[category].ranges = @block(category)
}
