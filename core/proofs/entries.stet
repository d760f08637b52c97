part of entries

spec fn Entries.filing(self, id: Int) -> Filing {
  row = @filings.entry_list().get(id) else return Filing { amount: 0, categories: [] }
  row.value
}

spec fn Filing.has_home(self, category: Mark) -> Bool {
  @categories.size > 0 and @categories[0] == category
}

spec fn Entries.is_shelved(self) -> Bool {
  (every id: Id { @filing(id).categories.all_distinct(category => category) })
    and every category: Mark {
      every id: Id {
        @homes.has(category, id) == @filing(id).has_home(category)
          and @extras.has(category, id)
            == (@filing(id).categories.has(category) and not @filing(id).has_home(category))
      }
    }
}

spec fn Entries.is_added_up(self) -> Bool {
  every category: Mark {
    @homes.subtotals.amount_at(category)
        == @filings.entry_list()
          .sum(row => if row.value.has_home(category) { row.value.amount } else { 0 })
      and @homes.subtotals.count_at(category)
        == @filings.entry_list().count(row => row.value.has_home(category))
      and @extras.subtotals.amount_at(category) == 0
  }
}

// One entry has these categories, and the Map is otherwise as it was earlier.
spec fn Entries.refiles(self, earlier: Entries<K>, id: Id, categories: [Mark]) -> Bool {
  (rows, was) = (@filings.entry_list(), earlier.filings.entry_list())
  id < was.size
    and rows.size == was.size
    and identical(rows, was.with_item_at(id, rows[id]))
    and identical(rows[id].key, was[id].key)
    and rows[id].value.amount == was[id].value.amount
    and rows[id].value.categories == categories
}

proof fn drops_just_one(categories: [Mark], at: Int) {
  require categories.all_distinct(category => category), 0 <= at < categories.size
  claim categories.without(at).all_distinct(category => category)
  claim every category: Mark {
    categories.without(at).has(category)
      == (categories.has(category) and category != categories[at])
  }
}

// Moving an entry between shelves.

spec fn Entries.has_valid_shelves(self, numbering: Numbering) -> Bool {
  numbering.is_valid() and @homes.is_valid(numbering) and @extras.is_valid(numbering)
}

spec fn Entries.is_at(self, id: Id, category: Mark, place: Place) -> Bool {
  @homes.has(category, id) == (place == :home) and @extras.has(category, id) == (place == :extra)
}

spec fn Entries.has_place_of(self, earlier: Entries<K>, id: Id, category: Mark) -> Bool {
  @homes.has(category, id) == earlier.homes.has(category, id)
    and @extras.has(category, id) == earlier.extras.has(category, id)
}

// One entry has moved between shelves, and its tally has gone with it.
spec fn Entries.is_reshelving(self, earlier: Entries<K>, id: Id, numbering: Numbering) -> Bool {
  amount = earlier.filing(id).amount
  @homes.is_valid(numbering) and @extras.is_valid(numbering) and every category: Mark {
    (was, now) = (earlier.homes.has(category, id), @homes.has(category, id))
    @homes.subtotals.count_at(category)
        == earlier.homes.subtotals.count_at(category) + Int(now) - Int(was)
      and @homes.subtotals.amount_at(category)
        == earlier.homes.subtotals.amount_at(category)
          + (if now { amount } else { 0 })
          - (if was { amount } else { 0 })
      and @extras.subtotals.amount_at(category) == earlier.extras.subtotals.amount_at(category)
      and every other: Id {
        other == id
          or (@homes.has(category, other) == earlier.homes.has(category, other)
            and @extras.has(category, other) == earlier.extras.has(category, other))
      }
  }
}

// An entry is on the shelves that it was on, except for those of these categories.
spec fn Entries.shelves_but(self, earlier: Entries<K>, id: Id, lost: [Mark]) -> Bool {
  every category: Mark {
    @homes.has(category, id) == (earlier.homes.has(category, id) and not lost.has(category))
      and @extras.has(category, id) == (earlier.extras.has(category, id) and not lost.has(category))
  }
}

// An entry is on the shelves that it was on, except that it's at home in this category.
spec fn Entries.shelves_home(self, earlier: Entries<K>, id: Id, home: Mark?) -> Bool {
  every category: Mark {
    if home == category {
      @is_at(id, category, :home)
    } else {
      @has_place_of(earlier, id, category)
    }
  }
}

// An entry is on the shelves that it was on, and is an extra in each of these but its home.
spec fn Entries.shelves_also(self, earlier: Entries<K>, id: Id, categories: [Mark]) -> Bool {
  every category: Mark {
    @homes.has(category, id) == earlier.homes.has(category, id)
      and @extras.has(category, id)
        == (earlier.extras.has(category, id)
          or (categories.has(category) and not earlier.homes.has(category, id)))
  }
}

// An edit of one entry is done once its shelves match its list again.
proof fn reshelving_is_valid<K: Key + Copy + Owned>(
  earlier: Entries<K>,
  after: Entries<K>,
  id: Id,
  numbering: Numbering,
) {
  now = after.filing(id)

  require earlier.is_valid(numbering), after.is_reshelving(earlier, id, numbering)
  require after.refiles(earlier, id, now.categories),
    now.categories.all_distinct(category => category)
  require every category: Mark {
    after.homes.has(category, id) == now.has_home(category)
      and after.extras.has(category, id)
        == (now.categories.has(category) and not now.has_home(category))
  }

  claim after.is_valid(numbering)

  prove every other: Id {
    other == id or after.filing(other).categories == earlier.filing(other).categories
  }

  prove after.is_shelved()
  moves_home(earlier, after, id)
}

// The subtotals are still right if an entry's tally has gone from its old home to its new one.
proof fn moves_home<K: Key + Copy + Owned>(earlier: Entries<K>, after: Entries<K>, id: Id) {
  (was, now) = (earlier.filing(id), after.filing(id))

  require earlier.is_added_up(), after.refiles(earlier, id, now.categories)
  require every category: Mark {
    gain = Int(now.has_home(category)) - Int(was.has_home(category))
    after.homes.subtotals.count_at(category) == earlier.homes.subtotals.count_at(category) + gain
      and after.homes.subtotals.amount_at(category)
        == earlier.homes.subtotals.amount_at(category) + gain * was.amount
      and after.extras.subtotals.amount_at(category) == 0
  }

  claim after.is_added_up()
}

proof fn files_under_marks<K: Key + Copy + Owned>(
  entries: Entries<K>,
  id: Id,
  numbering: Numbering,
) {
  require entries.is_valid(numbering), numbering.is_valid()
  claim every category in entries.filing(id).categories { numbering.has(category) } by {
    // An entry is on one of the category's two shelves, and only a mark in use has a shelf.
    shelves = if entries.homes.has(category, id) { entries.homes } else { entries.extras }
    has_place(shelves, category, numbering)
  }
}

// Removing an entry.

// The last entry has taken another id on the shelves of the first `done` of its categories.
spec fn Entries.is_relabeling(
  self,
  earlier: Entries<K>,
  last: Id,
  id: Id,
  done: Int,
  numbering: Numbering,
) -> Bool {
  categories = earlier.filing(last).categories
  0 <= done <= categories.size
    and @homes.is_valid(numbering)
    and identical(@homes.subtotals, earlier.homes.subtotals)
    and @extras.is_valid(numbering)
    and identical(@extras.subtotals, earlier.extras.subtotals)
    and every category: Mark {
      every each: Id {
        source = if not categories[..done].has(category) {
          each
        } else if each == id {
          last
        } else if each == last {
          id
        } else {
          each
        }

        @homes.has(category, each) == earlier.homes.has(category, source)
          and @extras.has(category, each) == earlier.extras.has(category, source)
      }
    }
}

proof fn relabeling_is_valid<K: Key + Copy + Owned>(
  unfiled: Entries<K>,
  relabeled: Entries<K>,
  after: Entries<K>,
  last: Id,
  id: Id,
  numbering: Numbering,
) {
  rows = unfiled.filings.entry_list()

  require unfiled.is_valid(numbering),
    last == rows.size - 1,
    id <= last,
    unfiled.filing(id).categories.size == 0
  require relabeled.is_relabeling(
    unfiled,
    last,
    id,
    unfiled.filing(last).categories.size,
    numbering,
  )
  require identical(after.homes, relabeled.homes), identical(after.extras, relabeled.extras)
  require identical(after.filings.entry_list(), rows.swap_removed(id))

  claim after.is_valid(numbering)

  prove every each: Id {
    after.filing(each).categories
      == unfiled.filing(if each == id { last } else if each == last { id } else { each }).categories
  }

  prove after.is_shelved()
  prove after.is_added_up()
}

// Passing entries on.

// The entries that are done have been passed on, and the Map is otherwise as it was earlier.
spec fn Entries.is_passing_on(
  self,
  earlier: Entries<K>,
  gone: Set<Mark>,
  heirs: [Mark],
  done: [Id],
) -> Bool {
  (rows, was) = (@filings.entry_list(), earlier.filings.entry_list())
  rows.size == was.size
    and (every at in 0..rows.size {
      identical(rows[at].key, was[at].key) and rows[at].value.amount == was[at].value.amount
    })
    and every id: Id {
      if done.has(id) {
        is_replaced(@filing(id).categories, earlier.filing(id).categories, gone.keys(), heirs)
      } else {
        @filing(id).categories == earlier.filing(id).categories
      }
    }
}

// Only the categories that an entry had make a difference to its new list.
proof fn replaces_alike(now: [Mark], was: [Mark], lost: [Mark], gone: Set<Mark>, heirs: [Mark]) {
  require is_replaced(now, was, lost, heirs)
  require every category: Mark {
    lost.has(category) == (gone.has(category) and was.has(category))
  }

  claim is_replaced(now, was, gone.keys(), heirs)
}

// The entry has a home only if it kept its own, and its first category can take one.
proof fn is_ready_for_heirs<K: Key + Copy + Owned>(
  earlier: Entries<K>,
  cleared: Entries<K>,
  id: Id,
  lost: [Mark],
  heirs: [Mark],
  numbering: Numbering,
) {
  (was, now) = (earlier.filing(id).categories, cleared.filing(id).categories)

  require earlier.is_valid(numbering),
    numbering.is_valid(),
    every heir in heirs { numbering.has(heir) }
  require was.size > 0, is_replaced(now, was, lost, heirs), cleared.shelves_but(earlier, id, lost)

  claim every category: Mark {
    cleared.homes.has(category, id) == (category == was[0] and not lost.has(category))
  }

  claim if now.first() is some(home) { numbering.has(home) }

  files_under_marks(earlier, id, numbering)
  prove now.size == 0 or now.has(now[0])
}

proof fn passing_on_is_valid<K: Key + Copy + Owned>(
  earlier: Entries<K>,
  cleared: Entries<K>,
  housed: Entries<K>,
  after: Entries<K>,
  id: Id,
  lost: [Mark],
  heirs: [Mark],
  numbering: Numbering,
) {
  (was, now) = (earlier.filing(id).categories, after.filing(id).categories)

  require earlier.is_valid(numbering), after.is_reshelving(earlier, id, numbering)
  require after.refiles(earlier, id, now), now.all_distinct(category => category)
  require was.size > 0,
    is_replaced(now, was, lost, heirs),
    any category in was { lost.has(category) }
  require lost.has(was[0]) or now.first() == was[0]
  require cleared.shelves_but(earlier, id, lost),
    housed.shelves_home(cleared, id, if lost.has(was[0]) { now.first() } else { none }),
    after.shelves_also(housed, id, heirs)

  claim after.is_valid(numbering)

  // The lost categories are cleared, the first is the home, and every other heir is an extra.
  prove every category: Mark {
    after.homes.has(category, id) == after.filing(id).has_home(category)
      and after.extras.has(category, id)
        == (now.has(category) and not after.filing(id).has_home(category))
  } by {
    prove earlier.homes.has(category, id) == (was[0] == category)
    prove earlier.extras.has(category, id) == (was.has(category) and was[0] != category)
    prove was.has(was[0]) and (now.size == 0 or now.has(now[0]))
  }

  reshelving_is_valid(earlier, after, id, numbering)
}

proof fn passes_one_more<K: Key + Copy + Owned>(
  earlier: Entries<K>,
  before: Entries<K>,
  after: Entries<K>,
  gone: Set<Mark>,
  heirs: [Mark],
  done: [Id],
  id: Id,
) {
  require before.is_passing_on(earlier, gone, heirs, done), not done.has(id)
  require after.refiles(before, id, after.filing(id).categories)
  require is_replaced(after.filing(id).categories, before.filing(id).categories, gone.keys(), heirs)
  claim after.is_passing_on(earlier, gone, heirs, done + [id])
}

proof fn passing_on_is_complete<K: Key + Copy + Owned>(
  earlier: Entries<K>,
  after: Entries<K>,
  gone: Set<Mark>,
  heirs: [Mark],
  ids: [Id],
  unfiled: [Id],
  keys: [K],
) {
  rows = after.filings.entry_list()

  require after.is_passing_on(earlier, gone, heirs, ids)
  require every id: Id {
    ids.has(id) == any category in earlier.filing(id).categories { gone.has(category) }
  }

  require unfiled.all_distinct(id => id)
  require every id: Id {
    unfiled.has(id) == (ids.has(id) and after.filing(id).categories.size == 0)
  }

  require keys.size == unfiled.size,
    every at, id in unfiled { id < rows.size and identical(keys[at], rows[id].key) }

  claim after.keeps_amounts_of(earlier)
  claim after.is_passed_on(earlier, gone, heirs)
  claim after.lists_unfiled(earlier, keys)

  prove every key: K { after.filings.position(key) == earlier.filings.position(key) }

  prove every key: K {
    keys.has(key) == (earlier.has_a_category(key) and not after.has_a_category(key))
  } by {
    if after.filings.position(key) is some(at) {
      (was, now) = (earlier.filing(at).categories, after.filing(at).categories)
      prove if was.size > 0 { earlier.is_filed(key, was[0]) }
      prove if now.size > 0 { after.is_filed(key, now[0]) }
    }
  }
}

// A renumbering, or the removal of a category that has no entries, needn't touch the entries.
pub proof fn follows_numbering<K: Key + Copy + Owned>(
  entries: Entries<K>,
  earlier: Numbering,
  numbering: Numbering,
) {
  require entries.is_valid(earlier), numbering.keeps_order_of(earlier)
  require every category: Mark {
    if earlier.has(category) and entries.uses(category) { numbering.has(category) }
  }

  claim entries.is_valid(numbering)

  survives_renumbering(entries.homes.subtotals, earlier, numbering)
  survives_renumbering(entries.extras.subtotals, earlier, numbering)
  has_own_tallies(entries.homes.subtotals, earlier.numbers)
  has_own_tallies(entries.extras.subtotals, earlier.numbers)
  prove every item in entries.homes.subtotals.items() { entries.homes.size_of(item.mark) > 0 }
  prove every item in entries.extras.subtotals.items() { entries.extras.size_of(item.mark) > 0 }
}

// Listing and adding up.

spec fn Filing.is_in(self, ranges: Ranges, numbering: Numbering) -> Bool {
  any category in @categories { ranges.covers_mark(numbering.numbers, category) }
}

spec fn Filing.lives_in(self, ranges: Ranges, numbering: Numbering) -> Bool {
  @categories.size > 0 and ranges.covers_mark(numbering.numbers, @categories[0])
}

spec fn Filing.visits(self, ranges: Ranges, numbering: Numbering) -> Bool {
  @is_in(ranges, numbering) and not @lives_in(ranges, numbering)
}

// Each entry in the ranges is either in the subtotal of its home there, or is a visitor.
proof fn counts_each_once<K: Key + Copy + Owned>(
  entries: Entries<K>,
  ranges: Ranges,
  numbering: Numbering,
  visitors: [Id],
) {
  (tree, numbers) = (entries.homes.subtotals, numbering.numbers)

  require entries.is_valid(numbering), visitors.all_distinct(id => id)
  require every id: Id {
    visitors.has(id) == entries.filing(id).visits(ranges, numbering)
  }

  claim tree.amount_in(ranges, numbers) + visitors.sum(id => entries.filing(id).amount)
    == entries.listed()
      .sum(entry => if entries.is_in(entry.key, ranges, numbering) { entry.amount } else { 0 })
  claim tree.count_in(ranges, numbers) + visitors.size
    == entries.listed().count(entry => entries.is_in(entry.key, ranges, numbering))

  rows = entries.filings.entry_list()
  homes_add_up(entries, ranges, numbering)
  sum_of_chosen(rows, visitors, row => row.value.visits(ranges, numbering), row => row.value.amount)
  sum_of_chosen(rows, visitors, row => row.value.visits(ranges, numbering), _ => 1)
  prove visitors.sum(id => entries.filing(id).amount)
    == rows.sum(row => if row.value.visits(ranges, numbering) { row.value.amount } else { 0 })
  prove visitors.size == rows.count(row => row.value.visits(ranges, numbering))
  prove every row in rows {
    entries.is_in(row.key, ranges, numbering) == row.value.is_in(ranges, numbering)
  }

  prove entries.listed()
      .sum(entry => if entries.is_in(entry.key, ranges, numbering) { entry.amount } else { 0 })
    == rows.sum(row => if row.value.is_in(ranges, numbering) { row.value.amount } else { 0 })
  prove entries.listed().count(entry => entries.is_in(entry.key, ranges, numbering))
    == rows.count(row => row.value.is_in(ranges, numbering))
}

proof fn homes_add_up<K: Key + Copy + Owned>(
  entries: Entries<K>,
  ranges: Ranges,
  numbering: Numbering,
) {
  (tree, rows) = (entries.homes.subtotals, entries.filings.entry_list())

  require entries.is_valid(numbering)

  claim tree.amount_in(ranges, numbering.numbers)
    == rows.sum(row => if row.value.lives_in(ranges, numbering) { row.value.amount } else { 0 })
  claim tree.count_in(ranges, numbering.numbers)
    == rows.count(row => row.value.lives_in(ranges, numbering))

  has_own_tallies(tree, numbering.numbers)
  items_add_up(entries, tree.items(), ranges, numbering)
  prove every at, row in rows {
    if row.value.categories.size > 0 { row.value.has_home_among(tree.items()) }
  } by {
    prove entries.homes.has(row.value.categories[0], Id(at))
    prove tree.has(row.value.categories[0])
  }
}

spec fn Filing.has_home_among(self, items: [Item]) -> Bool {
  any item in items { @has_home(item.mark) }
}

proof fn items_add_up<K: Key + Copy + Owned>(
  entries: Entries<K>,
  items: [Item],
  ranges: Ranges,
  numbering: Numbering,
) {
  (tree, rows, numbers) = (entries.homes.subtotals, entries.filings.entry_list(), numbering.numbers)

  require entries.is_added_up(), items.all_distinct(item => item.mark)
  require every item in items {
    tree.amount_at(item.mark) == item.tally.amount and tree.count_at(item.mark) == item.tally.count
  }

  claim items.sum(item => if ranges.covers_mark(numbers, item.mark) {
    item.tally.amount
  } else {
    0
  })
    == rows.sum(
      row => if row.value.has_home_among(items) and row.value.lives_in(ranges, numbering) {
        row.value.amount
      } else {
        0
      }
    )
  claim items.sum(item => if ranges.covers_mark(numbers, item.mark) { item.tally.count } else { 0 })
    == rows.count(row => row.value.has_home_among(items) and row.value.lives_in(ranges, numbering))

  decreases items.size

  if items.last() is some(last) {
    rest = items[..items.size - 1]
    items_add_up(entries, rest, ranges, numbering)
    prove last.tally.amount
      == rows.sum(row => if row.value.has_home(last.mark) { row.value.amount } else { 0 })
    prove every row in rows {
      Int(row.value.has_home_among(items))
        == Int(row.value.has_home_among(rest)) + Int(row.value.has_home(last.mark))
    }
  }
}

// A sum over some items' positions, in any order, is their share of a sum over the whole list.
proof fn sum_of_chosen<T: Exact>(
  items: [T],
  ids: [Id],
  is_chosen: fn(T) -> Bool,
  weight: fn(T) -> Int,
) {
  require ids.all_distinct(id => id), every id in ids { id < items.size }
  require every at, item in items {
    is_chosen(item) == any id in ids { id == at }
  }

  claim ids.sum(id => weight(items[id]))
    == items.sum(item => if is_chosen(item) { weight(item) } else { 0 })

  sum_of_positions(items.map(weight), ids)
  prove range_list(0, items.size)
      .sum(at => if ids.any(id => id == at) { items.map(weight)[at] } else { 0 })
    == items.sum(item => if is_chosen(item) { weight(item) } else { 0 })
}

proof fn sum_of_positions(weights: [Int], ids: [Id]) {
  require ids.all_distinct(id => id), every id in ids { id < weights.size }
  claim ids.sum(id => weights[id])
    == range_list(0, weights.size).sum(at => if ids.any(id => id == at) { weights[at] } else { 0 })
  decreases ids.size

  if ids.last() is some(last) {
    rest = ids[..ids.size - 1]
    sum_of_positions(weights, rest)
    sum_differs_at(
      range_list(0, weights.size),
      last,
      at => if ids.any(id => id == at) { weights[at] } else { 0 },
      at => if rest.any(id => id == at) { weights[at] } else { 0 },
    )
  }
}
