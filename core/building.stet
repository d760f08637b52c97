// How `of` and `rebuilt` make a whole catalog at once.
part of catalog

// This catalog with fresh numbers, unless those take more ranges in all than its own do.
fn Catalog.with_fresh_numbers(self) -> Catalog<Name, K>? {
  claim if succeeds and result is some(fresh) { fresh.ranges_in_all() <= @ranges_in_all() }

  var fresh = try @fresh_categories(@count_all_ranges())
  for entry in @all_entries() {
    categories = @categories_of(entry.key) else panic("a listed entry is in the map")
    fresh.put(entry.key, entry.amount, categories)
  }

  fresh
}

// Returns these categories and links along a fresh spanning tree, unless that takes too many
// ranges.
fn Catalog.fresh_categories(self, most_ranges: Int) -> Catalog<Name, K>? {
  claim if succeeds and result is some(fresh) { fresh.ranges_in_all() <= most_ranges }

  var links = List<(Name, Name)>()
  for child, _ in @marks {
    for parent in @parents(child) { links.push((child, parent)) }
  }

  // A bad tree can take millions of ranges, and a new category never lowers the count. So this
  // counts them along the way, often enough to give up early and seldom enough to cost little.
  var fresh = Catalog<Name, K>.new(), next_count = most_ranges
  for (name, parents) in by_level(@categories(), links) {
    fresh.add_category(name, parents)
    if fresh.hierarchy.most_ranges_added > next_count {
      if fresh.count_all_ranges() > most_ranges { return none }
      next_count = fresh.hierarchy.most_ranges_added + most_ranges
    }
  }

  if fresh.count_all_ranges() > most_ranges { none } else { fresh }
}

fn Catalog.count_all_ranges(self) -> Int {
  claim result == @ranges_in_all()

  @marks.values().sum(mark => @hierarchy.ranges(mark).count())
}

// Returns each category with its parents, in an order in which they can be added.
fn by_level<Name: Key + Copy + Owned>(
  categories: [Name],
  links: [(Name, Name)],
) -> List<(Name, List<Name>)> fails Problem<Name> {
  var parents = Map<Name, List<Name>>()
  for name in categories {
    if parents.put(name, []) is not none { fail :duplicate_category(name) }
  }

  for (child, parent) in links {
    if not parents.has(child) { fail :unknown_category(child) }
    if not parents.has(parent) { fail :unknown_category(parent) }
    parents[child].push(parent)
  }

  parents_first = match graph.dependency_order(categories, links) {
    :sorted(names) => names
    :cycle(names) => fail :would_loop(names[0], names[1 % names.size])
  }

  // That order depends on the order of the links, which mustn't change the numbers. So the
  // categories are added a level at a time instead.
  var levels = Map<Name, Int>()
  for name in parents_first {
    levels[name] = parents[name].map(parent => levels[parent] + 1).max() else 0
  }

  var in_order = copy categories
  in_order.sort_by_int(name => levels[name])
  in_order.map(name => (name, parents[name].take()))
}
