part of catalog

// Going up from the names that have been added, by old links or by the path's own, only leads to
// those names and to what was above them at the start. So the next link can't be refused.
proof fn next_link_is_safe<Name: Key + Copy + Owned, K: Key + Copy + Owned>(
  earlier: Catalog<Name, K>,
  now: Catalog<Name, K>,
  path: [Name],
  at: Int,
) {
  require 0 < at < path.size, now.adds_path(earlier, path, at), not earlier.closes_loop(path, at)
  claim not now.reaches(path[at - 1], path[at])

  prove every child: Name {
    every parent: Name {
      if now.has_link(child, parent) and earlier.is_above_any(child, path, at) {
        earlier.is_above_any(parent, path, at)
      }
    }
  } by {
    reaches_along_links(earlier)
  }

  if now.reaches(path[at - 1], path[at]) {
    holds_for_ancestor(now, path[at - 1], path[at], name => earlier.is_above_any(name, path, at))
  }
}

proof fn path_has_no_loop<Name: Key + Copy + Owned, K: Key + Copy + Owned>(
  catalog: Catalog<Name, K>,
  path: [Name],
) {
  require catalog.has_path(path)
  claim every at in 0..path.size { not catalog.closes_loop(path, at) }

  prove every at in 1..path.size {
    every earlier in 0..at {
      path[earlier] != path[at] and not catalog.reaches(path[earlier], path[at])
    }
  } by {
    path_leads_up(catalog, path, at - 1, earlier)
    never_has_a_loop(catalog, path[at], path[at - 1])
  }
}

proof fn path_leads_up<Name: Key + Copy + Owned, K: Key + Copy + Owned>(
  catalog: Catalog<Name, K>,
  path: [Name],
  from: Int,
  to: Int,
) {
  require catalog.has_path(path), 0 <= to <= from < path.size
  claim catalog.reaches(path[from], path[to])
  decreases from

  reaches_along_links(catalog)
  if to < from { path_leads_up(catalog, path, from - 1, to) }
}

proof fn reaches_along_links<Name: Key + Copy + Owned, K: Key + Copy + Owned>(
  catalog: Catalog<Name, K>,
) {
  claim every a: Name {
    catalog.reaches(a, a) == catalog.marks.has(a) and every b: Name {
      (if catalog.has_link(a, b) { catalog.reaches(a, b) }) and every c: Name {
        if catalog.reaches(a, b) and catalog.reaches(b, c) { catalog.reaches(a, c) }
      }
    }
  }

  ranges_are_exact(catalog.hierarchy)
}

// This is `holds_above`, for names.
proof fn holds_for_ancestor<Name: Key + Copy + Owned, K: Key + Copy + Owned>(
  catalog: Catalog<Name, K>,
  name: Name,
  ancestor: Name,
  holds: fn(Name) -> Bool,
) {
  require catalog.reaches(name, ancestor), holds(name)
  require every child: Name {
    every parent: Name {
      if catalog.has_link(child, parent) and holds(child) { holds(parent) }
    }
  }

  claim holds(ancestor)

  ranges_are_exact(catalog.hierarchy)
  holds_above(
    catalog.hierarchy,
    catalog.marks[name],
    catalog.marks[ancestor],
    mark => mark < catalog.names.size and catalog.names[mark] is some(each) and holds(each),
  )
}
