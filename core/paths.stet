// How `add_path` finds a loop before it changes anything.
part of catalog

// Returns where a path first has a name that came earlier in it, or is above one that did.
fn Catalog.find_loop(self, path: [Name]) -> Size? {
  claim if result is some(at) {
    0 < at < path.size and @closes_loop(path, at)
  } else {
    every at in 0..path.size { not @closes_loop(path, at) }
  }

  proof ranges_are_exact(@hierarchy)

  // Whatever is above one of the categories so far is above one of the lowest, so only those are
  // kept. Along links that are there already, that's a single one, however long the path is.
  var lowest = List<Mark>(), new_names = Set<Name>()
  for at, name in path {
    invariant every earlier in 0..at { not @closes_loop(path, earlier) }
    invariant every other: Name {
      new_names.has(other) == (path[..at].has(other) and not @marks.has(other))
    }

    invariant every mark in lowest {
      any earlier in 0..at { @marks.get(path[earlier]) == mark }
    }

    invariant every earlier in 0..at {
      if @marks.get(path[earlier]) is some(upper) {
        any mark in lowest { @hierarchy.is_covered(mark, upper) }
      }
    }

    if @marks.get(name) is some(mark) {
      if lowest.any(earlier => @hierarchy.is_under(earlier, mark)) { return at }
      lowest.retain(earlier => not @hierarchy.is_under(mark, earlier))
      lowest.push(mark)
    } else if not new_names.add(name) {
      return at
    }
  }

  none
}
