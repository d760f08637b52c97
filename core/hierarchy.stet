// The links between categories, and the ranges that say what's beneath each one.
//
// A category is a mark. It owns its number and the gap below it, which together are its block, and
// its ranges are the blocks of itself and its descendants. A new category goes in the gap of one of
// its parents, so the numbers are in the postorder of the tree that those parents make, and all the
// ancestors along that tree cover the new category already. Only other links add ranges.
import ./numbering { Bits, Mark, Numbering, keeps_others, top }
import ./ranges { Ranges }

type Node {
  parents: List<Mark> = [],
  children: Set<Mark> = Set(),
  ranges: Ranges = Ranges.empty(),
  // How far down the spanning tree the category was put. It only guides the choice of a gap.
  depth: Int = 0,
}

pub type Hierarchy {
  pub readonly numbering: Numbering,
  // There's a node for each mark. The first two, `bottom` and `top`, aren't categories.
  nodes: List<Node>,
  size: Size = 0,
}

type Link { child: Mark, parent: Mark }

pub type LinkOutcome = linked | already_linked | would_loop

pub fn Hierarchy.new(bits: Bits = 62) -> Hierarchy {
  Hierarchy { numbering: Numbering.new(bits), nodes: List.filled(2, Node {}) }
}

pub fn Hierarchy.parents(self, category: Mark) -> [Mark] { @nodes[category].parents }

pub fn Hierarchy.children(self, category: Mark) -> read Set<Mark> { @nodes[category].children }

pub fn Hierarchy.ranges(self, category: Mark) -> read Ranges { @nodes[category].ranges }

// Whether a category is the ancestor itself or one of its descendants.
pub fn Hierarchy.is_under(self, category: Mark, ancestor: Mark) -> Bool {
  @ranges(ancestor).has(@numbering.numbers, @numbering.numbers[category])
}

// Returns a category and its descendants, in the order of their numbers.
pub fn Hierarchy.all_under(self, category: Mark) -> List<Mark> {
  var found = List<Mark>()
  for pair in @ranges(category).bounds.chunks(2) {
    var mark = pair[0]
    while mark != pair[1] {
      mark = @numbering.next(mark)
      found.push(mark)
    }
  }

  found
}

pub fn Hierarchy.add(edit self, parents: [Mark]) -> Mark {
  claim if @numbering.renumberings == old @numbering.renumberings {
    keeps_others(old @numbering.numbers, @numbering.numbers, result)
  }

  // The deepest parent tends to have the most ancestors, and each of those is spared a range.
  host = parents.max_by(parent => @nodes[parent].depth) else top

  // Each later child gets a smaller share of what's left, so a gap lasts for a great many. If each
  // took half, it would run out after 62.
  siblings = if host == top { @size } else { @children(host).size }
  category = @numbering.insert_before(host, siblings + 2)
  @nodes.grow_to(Int(category) + 1, Node {})
  @nodes[category] = Node { ranges: @block(category), depth: @nodes[host].depth + 1 }
  @size += 1

  // A new category has no descendants, so it can't be on a loop.
  for parent in parents { _ = @link(category, parent) }
  category
}

// Removes a category that has no children.
pub fn Hierarchy.remove(edit self, category: Mark) {
  require @children(category).is_empty()
  claim @numbering.numbers == old @numbering.numbers

  parents = @nodes[category].parents.take()
  for parent in parents { @nodes[parent].children.swap_remove(category) }
  @uncover(category, parents)

  // The next category inherits the block. After that no range ends between the two, so none names
  // the mark, and it can go.
  heir = @numbering.next(category)
  if heir != top { @cover(heir, category, @block(category)) }
  @numbering.remove(category)
  @nodes[category] = Node {}
  @size -= 1
}

pub fn Hierarchy.link(edit self, child: Mark, parent: Mark) -> LinkOutcome {
  claim (result == :would_loop) == (old self).is_under(parent, child)
  claim result == :linked or identical(self, old self)
  claim identical(@numbering, old @numbering)

  if @is_under(parent, child) { return :would_loop }
  if not @nodes[parent].children.add(child) { return :already_linked }
  @nodes[child].parents.push(parent)
  @cover(parent, child, @ranges(child))
  :linked
}

// Returns false if there was no such link.
pub fn Hierarchy.unlink(edit self, child: Mark, parent: Mark) -> Bool {
  claim identical(@numbering, old @numbering)

  if not @nodes[parent].children.swap_remove(child) { return false }
  @nodes[child].parents.retain(each => each != parent)
  @uncover(child, [parent])
  true
}

// Adds some ranges to a category and its ancestors. It passes over one that covers `witness`, so
// such a category has to cover all of those ranges already, as its own ancestors then do.
fn Hierarchy.cover(edit self, category: Mark, witness: Mark, added: Ranges) {
  var waiting: List<Mark> = [category]
  while waiting.pop() is some(ancestor) {
    if @is_under(witness, ancestor) { continue }
    @nodes[ancestor].ranges = @ranges(ancestor).union(added, @numbering.numbers)
    waiting.extend(@parents(ancestor))
  }
}

// Mends the ranges above a category's former parents. Each ancestor that no longer reaches the
// category loses all that's under it, except for what it still reaches through another link.
fn Hierarchy.uncover(edit self, category: Mark, take former_parents: List<Mark>) {
  // No route to the parent of one of these passes through the category, so the ranges that cover
  // such a parent are right to, even while the rest are being mended.
  entrances = @links_from_outside(category)

  var waiting = former_parents
  while waiting.pop() is some(ancestor) {
    is_mended = not @is_under(category, ancestor)
    if is_mended or @parents(category).any(parent => @is_under(parent, ancestor)) { continue }

    kept = entrances.filter(link => @is_under(link.parent, ancestor)).map(link => link.child)
    rest = @ranges(ancestor).difference(@ranges(category), @numbering.numbers)
    @nodes[ancestor].ranges = rest.union(@ranges_of_all(kept), @numbering.numbers)
    waiting.extend(@parents(ancestor))
  }
}

// The links whose child is under a category, and whose parent isn't.
fn Hierarchy.links_from_outside(self, category: Mark) -> List<Link> {
  var links = List<Link>()
  for child in @all_under(category) {
    for parent in @parents(child) {
      if not @is_under(parent, category) { links.push(Link { child, parent }) }
    }
  }

  links
}

// This merges by halves, since adding one category at a time would copy a long list for each.
fn Hierarchy.ranges_of_all(self, categories: [Mark]) -> Ranges {
  decreases categories.size

  if categories.is_empty() { return Ranges.empty() }
  if categories is [only] { return @ranges(only) }
  half = categories.size / 2
  @ranges_of_all(categories[..half]).union(@ranges_of_all(categories[half..]), @numbering.numbers)
}

fn Hierarchy.block(self, category: Mark) -> Ranges {
  Ranges.between(@numbering.previous(category), category)
}
