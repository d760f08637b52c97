// The links between categories, and the ranges that say what's beneath each one.
//
// A category is a mark. It owns its number and the gap below it, which together are its block, and
// its ranges are the blocks of itself and its descendants. A new category goes in the gap of one of
// its parents, which is its host. So the numbers are in the postorder of the tree that the hosts
// make, and the host's ancestors cover the new category already. Only other links add ranges.
import ./marks { is_replaced, replace_gone, replace_one }
import ./numbering { Bits, Mark, Numbering, bottom, count_grows, keeps_others, numbers_differ, top }
import ./ranges { Ranges, covers_alike, stood_in }
import ./rising { is_rising, rank, rank_splits }

part reorganizing, branches, proofs/hierarchy, proofs/reorganizing, proofs/branches, proofs/hosts

// It takes less time to test this many parents than to look for a quicker way.
const few_parents = 8

type Node {
  parents: List<Mark> = [],
  children: Set<Mark> = Set(),
  ranges: Ranges = Ranges.empty(),
  // How many categories it was under when it was added, as far as its host knew. This only guides
  // the choice of a host, so later edits leave it as it is.
  ancestors: Int = 0,
}

pub type Hierarchy {
  pub readonly numbering: Numbering,
  // There's a node for each mark. The first two, `bottom` and `top`, aren't categories.
  nodes: List<Node>,
  size: Size = 0,
  // New categories have added no more than this many ranges to their ancestors' lists. It only
  // tells a rebuild when the ranges are worth counting again.
  pub readonly most_ranges_added: Int = 0,
}

// A new link says how many ancestors the child has gained by it.
pub type LinkOutcome = linked(Int) | already_linked | would_loop

pub fn Hierarchy.new(bits: Bits = 62) -> Hierarchy {
  claim result.is_valid() and every mark: Mark { not result.has(mark) }

  Hierarchy { numbering: Numbering.new(bits), nodes: List.filled(2, Node {}) }
}

pub fn Hierarchy.parents(self, category: Mark) -> [Mark] { @nodes[category].parents }

pub fn Hierarchy.children(self, category: Mark) -> read Set<Mark> { @nodes[category].children }

pub fn Hierarchy.ranges(self, category: Mark) -> read Ranges { @nodes[category].ranges }

// Whether a category is the ancestor itself or one of its descendants.
pub fn Hierarchy.is_under(self, category: Mark, ancestor: Mark) -> Bool {
  claim if @is_well_formed() and @has(category) { result == @is_covered(category, ancestor) }

  @ranges(ancestor).has(@numbering.numbers, @numbering.numbers[category])
}

// Returns a category and its descendants, in the order of their numbers.
pub fn Hierarchy.all_under(self, category: Mark) -> List<Mark> {
  spec is_sound = @is_well_formed()
  claim if is_sound {
    is_rising(result, @numbering.numbers)
      and every mark: Mark { result.has(mark) == @is_covered(mark, category) }
  }

  spec bounds = @ranges(category).bounds()
  var found = List<Mark>()
  for pair in 0..@ranges(category).count() {
    // All that's covered has been found, as far as the end of the range before this one.
    invariant if is_sound {
      if pair == 0 { found.size == 0 } else { @lists_up_to(category, found, bounds[2 * pair - 1]) }
    }

    (after, last) = @ranges(category).pair(pair)
    var mark = after
    proof if is_sound { skips_to_range(self, category, found, pair) }
    while mark != last {
      invariant if is_sound {
        @is_in_range(category, pair, mark) and @lists_up_to(category, found, mark)
      }

      proof if is_sound { steps_along_range(self, category, found, pair, mark) }
      mark = @numbering.next(mark)
      found.push(mark)
    }
  }

  proof if is_sound { lists_all(self, category, found) }
  found
}

// Counts renumberings from zero again, for a copy that's to stand as a new hierarchy.
pub fn Hierarchy.reset_renumberings(edit self) {
  claim if (old self).is_valid() { @is_valid() }

  @numbering.reset_renumberings()
}

pub fn Hierarchy.add(edit self, parents: [Mark]) -> Mark {
  claim @numbering.renumberings == old @numbering.renumberings + Numbering.make_room.calls.size
  claim if @numbering.renumberings == old @numbering.renumberings {
    keeps_others(old @numbering.numbers, @numbering.numbers, result)
  }

  spec is_sound = (old self).is_valid() and every parent in parents { (old self).has(parent) }
  claim if is_sound { @is_valid() and @numbering.keeps_order_of(old @numbering) }
  claim if is_sound {
    @has(result) and every mark: Mark { (old self).has(mark) == (@has(mark) and mark != result) }
  }

  claim if is_sound {
    @adds_links(old self, result, parents) and @keeps_parents_of(old self)
  }

  claim if is_sound and @numbering.renumberings != old @numbering.renumberings {
    (old self).lacks_room_under(parents) and (old @numbering).is_full_at(@numbering.next(result))
  }

  claim if is_sound { @is_placed(old self, result, parents) }

  host = @host_among(parents)

  // Each later child gets a smaller share of what's left, so a gap lasts for a great many. If each
  // took half, it would run out after 62.
  siblings = if host == top { @size } else { @children(host).size }
  category = @numbering.insert_before(host, siblings + 2)
  @nodes.grow_to(Int(category) + 1, Node {})
  @nodes[category] = Node { ranges: @block(category) }
  @size += 1
  proof if is_sound { starts_beside_host(old self, self, category, host) }

  // A mark that's used again had no parents, so none were lost with its old node.
  prove if is_sound {
    every parent: Mark { not (old self).has_link(category, parent) }
  }

  prove if is_sound { @keeps_parents_of(old self) }

  // A new category has no descendants, so it can't be on a loop.
  var beyond_host = 0
  for done, parent in parents {
    invariant if is_sound { @is_placing(old self, category, host, parents[..done]) }
    invariant if is_sound { @keeps_parents_of(old self) }

    // No parent is under the new category, so the link isn't refused.
    prove if is_sound {
      @has(parent) and @has(category) and not @is_covered(parent, category)
    }

    spec before = self
    if @link(category, parent) is :linked(gained) { beyond_host += gained }
    proof if is_sound {
      links_one_more(old self, before, self, category, host, parents[..done], parent)
    }
  }

  // The host and its ancestors covered the category from the start, so the links gained the others.
  @nodes[category].ancestors = @nodes[host].ancestors + 1 + beyond_host
  @most_ranges_added += beyond_host
  proof if is_sound { placing_is_exact(old self, self, category, host, parents) }
  category
}

// The parent whose gap a new category goes in, or `top` if it has none. All of that parent's
// ancestors are spared a range, so it's the one with the most. No two have the same number, so
// their order doesn't come into it.
fn Hierarchy.host_among(self, parents: [Mark]) -> Mark {
  claim if @is_well_formed() and every parent in parents { @has(parent) } {
    @is_host(result, parents)
  }

  parents.max_by(parent => (@nodes[parent].ancestors, @numbering.numbers[parent])) else top
}

// Removes a category that has no children.
pub fn Hierarchy.remove(edit self, category: Mark) {
  require @children(category).is_empty()
  claim @numbering.numbers == old @numbering.numbers
    and @numbering.renumberings == old @numbering.renumberings

  spec is_sound = (old self).is_valid() and (old self).has(category)
  claim if is_sound {
    @is_valid() and @drops_links(old self, category, (old self).parents(category))
  }

  claim every mark: Mark {
    @numbering.has(mark) == ((old @numbering).has(mark) and mark != category)
  }

  parents = @detach(category)
  proof if is_sound {
    detaching_leaves_stale_cover(old self, self, category, parents)
  }

  // The next category inherits the block, so it stands in as the only parent. Linking that first
  // spares the ancestors that the two share, whose ranges stay as they are.
  spec detached = self
  heir = @numbering.next(category)
  prove if is_sound { @numbering.is_just_before(category, heir) }
  proof if is_sound { covers_only_itself(old self, category) }
  if heir != top {
    _ = @link(category, heir)
    proof if is_sound {
      linking_keeps_stale_cover(detached, self, category, heir, parents)
    }
  }

  @uncover(category, parents)

  // Now no range ends between the category and its heir, so none names the mark, and it can go.
  spec inherited = self
  prove if is_sound { @numbering.is_valid() and @numbering.has(category) }
  @nodes[heir].children.swap_remove(category)
  @free(category)
  prove category < @nodes.size and identical(@nodes[category], Node {})
  proof if is_sound { removing_is_exact(inherited, self, category, heir) }
}

// Removes all of a category's links to its parents, and returns those. It mends no ranges.
fn Hierarchy.detach(edit self, category: Mark) -> List<Mark> {
  claim identical(@numbering, old @numbering) and result == (old self).parents(category)
  claim @is_detaching(old self, category, result)

  parents = @nodes[category].parents.take()
  for done, parent in parents {
    invariant @is_detaching(old self, category, parents[..done])

    @nodes[parent].children.swap_remove(category)
  }

  parents
}

// Gives up the mark of a category that no remaining link or range names.
fn Hierarchy.free(edit self, category: Mark) {
  claim if (old @numbering).is_valid() and (old @numbering).has(category) { @numbering.is_valid() }
  claim @drops_marks(old self, [category]) and @clears_nodes(old self, [category])

  @numbering.remove(category)
  @nodes[category] = Node {}
  @size -= 1
}

pub fn Hierarchy.link(edit self, child: Mark, parent: Mark) -> LinkOutcome {
  claim (result == :would_loop) == (old self).is_under(parent, child)
  claim result is :linked(_) or identical(self, old self)
  claim @keeps_parents_of(old self)
  claim identical(@numbering, old @numbering)
  claim if (old self).is_valid() and (old self).has(child) and (old self).has(parent) {
    @is_valid()
  }

  // These also hold for a new category that's yet to get all of its links.
  spec is_sound =
    (old self).is_valid_but_for(child) and (old self).has(child) and (old self).has(parent)
  claim if is_sound {
    (result == :already_linked)
      == ((old self).has_link(child, parent) and not (old self).is_covered(parent, child))
  }

  claim if is_sound and result is :linked(_) {
    @is_valid_but_for(child)
      and @adds_links(old self, child, [parent])
      and @adds_cover(old self, child, parent)
  }

  if @is_under(parent, child) { return :would_loop }
  if not @nodes[parent].children.add(child) { return :already_linked }
  proof if is_sound { parents_are_distinct(old self, child) }
  @nodes[child].parents.push(parent)
  proof if is_sound { keeps_no_repeats(old self, self, child) }
  prove if is_sound {
    @adds_links(old self, child, [parent]) and @has_ranges_of(old self) and @is_well_formed()
  }

  proof if is_sound { changes_own_links(old self, self, child) }
  gained = @cover(child, parent)
  proof if is_sound { linking_is_exact(old self, self, child, parent) }
  :linked(gained)
}

// Returns false if there was no such link.
pub fn Hierarchy.unlink(edit self, child: Mark, parent: Mark) -> Bool {
  claim identical(@numbering, old @numbering)

  spec is_sound = (old self).is_valid()
  claim if is_sound { @is_valid() and result == (old self).has_link(child, parent) }
  claim if is_sound { @drops_links(old self, child, [parent]) }

  if not @cut_link(child, parent) { return false }
  proof if is_sound { leaves_stale_cover(old self, self, child, [parent]) }
  @uncover(child, [parent])
  true
}

// Removes a link at both of its ends, and leaves the ranges for the caller to mend. Returns false
// if there was no such link.
fn Hierarchy.cut_link(edit self, child: Mark, parent: Mark) -> Bool {
  claim identical(@numbering, old @numbering)

  spec is_sound = (old self).is_well_formed()
  claim if is_sound { result == (old self).has_link(child, parent) }
  claim result or identical(self, old self)
  claim if is_sound {
    @drops_links(old self, child, [parent]) and @has_ranges_of(old self) and @is_well_formed()
  }

  if not @nodes[parent].children.swap_remove(child) { return false }
  proof if is_sound { parents_are_distinct(old self, child) }
  replace_one(edit @nodes[child].parents, parent, [])
  proof if is_sound { keeps_no_repeats(old self, self, child) }
  true
}

// Adds a child's ranges to a parent and its ancestors. It passes over one that covers the child,
// since that covers all of those ranges already, as its own ancestors then do. Returns how many
// it added them to.
fn Hierarchy.cover(edit self, child: Mark, parent: Mark) -> Int {
  claim @keeps_parents_of(old self)

  spec is_sound = (old self).is_valid_but_for(child)
    and (old self).has(child)
    and (old self).has(parent)
    and not (old self).is_covered(parent, child)
  claim if is_sound {
    @is_well_formed() and @has_links_of(old self) and @adds_cover(old self, child, parent)
  }

  added = copy @ranges(child)
  var waiting: List<Mark> = [parent], gained = 0
  while waiting.pop() is some(ancestor) {
    invariant if is_sound { @is_well_formed() and @has_links_of(old self) }
    invariant if is_sound { @is_covering(old self, child, parent, waiting) }

    if @is_under(child, ancestor) { continue }
    spec (before, rest) = (self, waiting)
    @overwrite_ranges(ancestor, added, true)
    gained += 1
    waiting.extend(@parents(ancestor))
    prove if is_sound {
      every mark: Mark {
        every other: Mark {
          @is_covered(mark, other)
            == (before.is_covered(mark, other)
              or (other == ancestor and (old self).is_covered(mark, child)))
        }
      }
    }

    proof if is_sound {
      covers_one_more(old self, before, self, child, parent, ancestor, rest, waiting)
    }
  }

  proof if is_sound { covers_all_above(old self, self, child, parent, waiting) }
  gained
}

// Mends the ranges above a category's former parents. Each ancestor that no longer reaches the
// category loses all that's under it, except for what it still reaches through another link.
fn Hierarchy.uncover(edit self, category: Mark, take former_parents: List<Mark>) {
  spec is_sound = (old self).has_stale_cover(category, old former_parents)
  claim if is_sound { @is_valid() and @has_links_of(old self) }

  // No route up from an outside parent of one of these passes through the category, so the ranges
  // that cover such a parent are right to, even while the rest are being mended.
  entrances = @entrances(category)
  lost = copy @ranges(category)

  spec former = former_parents
  var waiting = former_parents
  while waiting.pop() is some(ancestor) {
    invariant if is_sound { @is_well_formed() and @has_links_of(old self) }
    invariant if is_sound { @is_uncovering(old self, category, former, waiting) }

    spec (before, left) = (self, waiting)
    proof if is_sound {
      trusts_ranges(old self, self, category, former, left + [ancestor])
    }

    is_mended = not @is_under(category, ancestor)
    if is_mended or @has_parent_under(category, ancestor) { continue }

    proof if is_sound {
      leaves_what_stays(old self, self, category, ancestor, entrances)
    }

    proof if is_sound { entrances_stay_nested(old self, self, category, entrances) }
    prove if is_sound { @can_hold(lost) }

    kept = @ranges_kept(ancestor, category, entrances)
    @overwrite_ranges(ancestor, lost, false)
    @overwrite_ranges(ancestor, kept, true)
    prove if is_sound {
      every mark: Mark {
        @is_covered(mark, ancestor) == before.is_left(ancestor, category, entrances, mark)
      }
    }

    waiting.extend(@parents(ancestor))
    proof if is_sound {
      uncovers_one_more(old self, before, self, category, former, ancestor, left, waiting)
    }
  }

  proof if is_sound {
    uncovering_is_exact(old self, self, category, former, waiting)
  }
}

// The ranges that an ancestor reaches through a category's entrances, without passing through it.
fn Hierarchy.ranges_kept(self, ancestor: Mark, category: Mark, entrances: [Mark]) -> Ranges {
  spec is_sound = @is_well_formed() and @are_nested(category, entrances)
  claim if is_sound {
    @can_hold(result) and every mark: Mark {
      if @numbering.has(mark) {
        result.covers_mark(@numbering.numbers, mark) == any entrance in entrances {
          @enters_from(ancestor, category, entrance) and @is_covered(mark, entrance)
        }
      }
    }
  }

  // A descendant tends to come before its ancestors, and adds nothing once one of those is kept.
  var kept = List<Mark>()
  for at, entrance in reverse entrances {
    invariant if is_sound {
      every each in kept {
        entrances.has(each) and @enters_from(ancestor, category, each)
      }
    }

    invariant if is_sound {
      every each in entrances[at..] {
        if @enters_from(ancestor, category, each) {
          any upper in kept { upper == each or @is_covered(each, upper) }
        }
      }
    }

    if kept.last() is some(last) and @is_under(entrance, last) { continue }
    if @has_parent_under(entrance, ancestor, :outside(category)) { kept.push(entrance) }
  }

  @ranges_of_all(kept)
}

// Which of a child's parents a search is for.
type Wanted = whichever | other_than(Mark) | outside(Mark)

// Whether a child has a wanted parent that's under an ancestor. If it has many parents, this goes
// through the ancestor's descendants at the same time, and stops at the end of the shorter list.
fn Hierarchy.has_parent_under(
  self,
  child: Mark,
  ancestor: Mark,
  wanted: Wanted = :whichever,
) -> Bool {
  spec is_sound = @is_well_formed()
  claim if is_sound {
    result == any parent: Mark { @is_parent_under(parent, child, ancestor, wanted) }
  }

  parents = @parents(child)
  var descendant = bottom
  for done, parent in parents {
    invariant if is_sound {
      @numbering.has(descendant) and every mark: Mark {
        if @is_parent_under(mark, child, ancestor, wanted) {
          not parents[..done].has(mark) and @numbering.number(descendant) < @numbering.number(mark)
        }
      }
    }

    if @is_under(parent, ancestor) and @is_wanted(parent, wanted) { return true }
    if parents.size <= few_parents { continue }
    descendant = @next_under(ancestor, descendant) else return false
    if @children(descendant).has(child) and @is_wanted(descendant, wanted) { return true }
  }

  false
}

fn Hierarchy.is_wanted(self, parent: Mark, wanted: Wanted) -> Bool {
  match wanted {
    :whichever => true
    :other_than(mark) => parent != mark
    :outside(category) => not @is_under(parent, category)
  }
}

// Returns the first mark after this one that's under a category.
fn Hierarchy.next_under(self, category: Mark, mark: Mark) -> Mark? {
  spec is_sound = @is_well_formed() and @numbering.has(mark)
  claim if is_sound and result is some(next) { @is_covered(next, category) }
  claim if is_sound {
    every other: Mark {
      if @is_covered(other, category) and @numbering.number(mark) < @numbering.number(other) {
        result is some(next) and @numbering.number(next) <= @numbering.number(other)
      }
    }
  }

  following = @numbering.next(mark)
  location = @ranges(category).locate(@numbering.numbers, @numbering.numbers[following])
  proof if is_sound { finds_next_covered(self, category, mark) }
  match location {
    :inside => following
    :below_range(after) => @numbering.next(after)
    :above_all => none
  }
}

// Puts some ranges in a category's own, or leaves them out, without copying its list.
fn Hierarchy.overwrite_ranges(edit self, category: Mark, ranges: Ranges, is_included: Bool) {
  claim @keeps_parents_of(old self)

  spec is_sound =
    (old self).is_well_formed() and (old self).has(category) and (old self).can_hold(ranges)
  claim if is_sound { @is_well_formed() and @has_links_of(old self) }
  claim if is_sound {
    every mark: Mark {
      every other: Mark {
        @is_covered(mark, other)
          == if other == category
              and @numbering.has(mark)
              and ranges.covers_mark(@numbering.numbers, mark) {
                is_included
              } else {
                (old self).is_covered(mark, other)
              }
      }
    }
  }

  @nodes[category].ranges.overwrite(ranges, @numbering.numbers, is_included)
}

fn Hierarchy.set_ranges(edit self, category: Mark, take ranges: Ranges) {
  claim @keeps_parents_of(old self)

  spec is_sound =
    (old self).is_well_formed() and (old self).has(category) and (old self).can_hold(old ranges)
  claim if is_sound { @is_well_formed() and @has_links_of(old self) }
  claim every mark: Mark {
    every other: Mark {
      @is_covered(mark, other)
        == if other != category {
          (old self).is_covered(mark, other)
        } else {
          @numbering.has(mark) and ranges.covers_mark(@numbering.numbers, mark)
        }
    }
  }

  @nodes[category].ranges = ranges
}

// Returns those under a category that have a parent which isn't.
fn Hierarchy.entrances(self, category: Mark) -> List<Mark> {
  claim if @is_well_formed() {
    every child: Mark { result.has(child) == @is_entrance(category, child) }
  }

  @all_under(category)
    .filter(child => @parents(child).any(parent => not @is_under(parent, category)))
}

// This merges by halves, since adding one category at a time would copy a long list for each.
fn Hierarchy.ranges_of_all(self, categories: [Mark]) -> Ranges {
  claim if @is_well_formed() {
    @can_hold(result) and every mark: Mark {
      if @numbering.has(mark) {
        result.covers_mark(@numbering.numbers, mark)
          == any category in categories { @is_covered(mark, category) }
      }
    }
  }

  decreases categories.size

  if categories.is_empty() { return Ranges.empty() }
  if categories is [only] { return @ranges(only) }
  half = categories.size / 2
  @ranges_of_all(categories[..half]).union(@ranges_of_all(categories[half..]), @numbering.numbers)
}

fn Hierarchy.block(self, category: Mark) -> Ranges {
  Ranges.between(@numbering.previous(category), category)
}

// The claims above are written in terms of these.

// Whether a mark is a category.
pub spec fn Hierarchy.has(self, mark: Mark) -> Bool {
  @numbering.has(mark) and mark != bottom and mark != top
}

pub spec fn Hierarchy.has_link(self, child: Mark, parent: Mark) -> Bool {
  child < @nodes.size and @nodes[child].parents.has(parent)
}

pub spec fn Hierarchy.has_parent_at(self, child: Mark, at: Int, parent: Mark) -> Bool {
  child < @nodes.size and @nodes[child].parents.get(at) == parent
}

// Each category's parents begin with those that it had earlier, in the same order.
pub spec fn Hierarchy.keeps_parents_of(self, earlier: Hierarchy) -> Bool {
  every child: Mark {
    every at: Int {
      every parent: Mark {
        if earlier.has_parent_at(child, at, parent) { @has_parent_at(child, at, parent) }
      }
    }
  }
}

pub spec data Route { marks: List<Mark> }

// Whether a category is the ancestor itself, or some links lead from it up to the ancestor. This is
// what the spec means by a descendant, and it doesn't look at any number or range.
pub spec fn Hierarchy.reaches(self, category: Mark, ancestor: Mark) -> Bool {
  @has(category) and any route: Route { @is_route(route.marks, category, ancestor) }
}

pub spec fn Hierarchy.is_route(self, marks: [Mark], from: Mark, to: Mark) -> Bool {
  marks.size > 0
    and marks[0] == from
    and marks[marks.size - 1] == to
    and every at in 1..marks.size { @has_link(marks[at - 1], marks[at]) }
}

// Whether a mark is in use, and its number is in a category's ranges.
pub spec fn Hierarchy.is_covered(self, mark: Mark, category: Mark) -> Bool {
  @numbering.has(mark)
    and category < @nodes.size
    and @nodes[category].ranges.covers_mark(@numbering.numbers, mark)
}

pub spec fn Hierarchy.range_count_of(self, category: Mark) -> Int {
  if category < @nodes.size { @nodes[category].ranges.bounds().size / 2 } else { 0 }
}

// What every edit keeps true. `ranges_are_exact` and `has_no_loop` say what follows from it.
pub spec fn Hierarchy.is_valid(self) -> Bool {
  @is_well_formed() and @is_ordered() and every mark: Mark { @follows_links(mark) }
}

// There's no spare number at one of these parents, or at the top if there are none.
pub spec fn Hierarchy.lacks_room_under(self, parents: [Mark]) -> Bool {
  if parents.size == 0 { return @numbering.is_full_at(top) }
  any parent in parents { @numbering.is_full_at(parent) }
}

// No parent has more ancestors than the host, or as many and a higher number.
pub spec fn Hierarchy.is_host(self, host: Mark, parents: [Mark]) -> Bool {
  if parents.size == 0 { return host == top }
  parents.has(host) and every parent in parents { parent == host or @outranks(host, parent) }
}

pub spec fn Hierarchy.outranks(self, a: Mark, b: Mark) -> Bool {
  a < @nodes.size
    and b < @nodes.size
    and (@nodes[a].ancestors > @nodes[b].ancestors
      or (@nodes[a].ancestors == @nodes[b].ancestors
        and @numbering.number(a) > @numbering.number(b)))
}

// A new category has taken the next free mark, and a number just below its host's.
pub spec fn Hierarchy.is_placed(self, earlier: Hierarchy, category: Mark, parents: [Mark]) -> Bool {
  category == earlier.numbering.next_free() and any host: Mark {
    earlier.is_host(host, parents) and @numbering.is_just_before(category, host)
  }
}

// All that `add` claims about a new category.
pub spec fn Hierarchy.has_added(self, earlier: Hierarchy, category: Mark, parents: [Mark]) -> Bool {
  @is_valid()
    and @has(category)
    and (every mark: Mark { earlier.has(mark) == (@has(mark) and mark != category) })
    and @numbering.keeps_order_of(earlier.numbering)
    and @adds_links(earlier, category, parents)
    and @is_placed(earlier, category, parents)
}

// This has the links that it had earlier, and one from the child to each of these parents.
pub spec fn Hierarchy.adds_links(self, earlier: Hierarchy, child: Mark, parents: [Mark]) -> Bool {
  every a: Mark {
    every b: Mark {
      @has_link(a, b) == (earlier.has_link(a, b) or (a == child and parents.has(b)))
    }
  }
}

// This has the links that it had earlier, except for any from the child to these parents.
pub spec fn Hierarchy.drops_links(self, earlier: Hierarchy, child: Mark, parents: [Mark]) -> Bool {
  every a: Mark {
    every b: Mark {
      @has_link(a, b) == (earlier.has_link(a, b) and not (a == child and parents.has(b)))
    }
  }
}

pub spec fn Hierarchy.has_links_of(self, earlier: Hierarchy) -> Bool {
  every a: Mark {
    every b: Mark { @has_link(a, b) == earlier.has_link(a, b) }
  }
}

// A category's ranges cover exactly itself and its descendants.
pub proof fn ranges_are_exact(hierarchy: Hierarchy) {
  require hierarchy.is_valid()
  claim every mark: Mark {
    every category: Mark {
      hierarchy.is_covered(mark, category) == hierarchy.reaches(mark, category)
    }
  } by {
    if hierarchy.is_covered(mark, category) { cover_has_route(hierarchy, mark, category) }
    prove every route: Route {
      if hierarchy.has(mark) and hierarchy.is_route(route.marks, mark, category) {
        hierarchy.is_covered(mark, category)
      }
    } by {
      route_is_covered(hierarchy, route.marks, mark, category)
    }
  }
}

// No links lead from a category back up to itself.
pub proof fn has_no_loop(hierarchy: Hierarchy) {
  require hierarchy.is_valid()
  claim every child: Mark {
    every parent: Mark {
      if hierarchy.has_link(child, parent) { not hierarchy.reaches(parent, child) }
    }
  }

  ranges_are_exact(hierarchy)
}
