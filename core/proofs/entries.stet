part of entries

spec fn Entries.filing(self, id: Int) -> Filing {
  row = @filings.entry_list().get(id) else return Filing { amount: 0, categories: [] }
  row.value
}

spec fn Filing.has_home(self, category: Mark) -> Bool {
  @categories.size > 0 and @categories[0] == category
}

spec fn Entries.is_shelved(self) -> Bool {
  (every id: Id { @filing(id).categories.all_distinct(category => category) })
    and every category: Mark {
      every id: Id {
        @homes.has(category, id) == @filing(id).has_home(category)
          and @extras.has(category, id)
            == (@filing(id).categories.has(category) and not @filing(id).has_home(category))
      }
    }
}

spec fn Entries.is_added_up(self) -> Bool {
  every category: Mark {
    @homes.subtotals.amount_at(category)
        == @filings.entry_list()
          .sum(row => if row.value.has_home(category) { row.value.amount } else { 0 })
      and @homes.subtotals.count_at(category)
        == @filings.entry_list().count(row => row.value.has_home(category))
      and @extras.subtotals.amount_at(category) == 0
  }
}

// One entry has these categories, and the Map is otherwise as it was earlier.
spec fn Entries.refiles(self, earlier: Entries<K>, id: Id, categories: [Mark]) -> Bool {
  (rows, was) = (@filings.entry_list(), earlier.filings.entry_list())
  id < was.size
    and rows.size == was.size
    and identical(rows, was.with_item_at(id, rows[id]))
    and identical(rows[id].key, was[id].key)
    and rows[id].value.amount == was[id].value.amount
    and rows[id].value.categories == categories
}

proof fn drops_just_one(categories: [Mark], at: Int) {
  require categories.all_distinct(category => category), 0 <= at < categories.size
  claim categories.without(at).all_distinct(category => category)
  claim every category: Mark {
    categories.without(at).has(category)
      == (categories.has(category) and category != categories[at])
  }
}

// The subtotals are still right if an entry's tally has gone from its old home to its new one.
proof fn moves_home<K: Key + Copy + Owned>(earlier: Entries<K>, after: Entries<K>, id: Id) {
  (was, now) = (earlier.filing(id), after.filing(id))

  require earlier.is_added_up(), after.refiles(earlier, id, now.categories)
  require every category: Mark {
    gain = Int(now.has_home(category)) - Int(was.has_home(category))
    after.homes.subtotals.count_at(category) == earlier.homes.subtotals.count_at(category) + gain
      and after.homes.subtotals.amount_at(category)
        == earlier.homes.subtotals.amount_at(category) + gain * was.amount
      and after.extras.subtotals.amount_at(category) == 0
  }

  claim after.is_added_up()
}

// The last entry has taken another id on the shelves of the first `done` of its categories.
spec fn Entries.is_relabeling(
  self,
  earlier: Entries<K>,
  last: Id,
  id: Id,
  done: Int,
  numbering: Numbering,
) -> Bool {
  categories = earlier.filing(last).categories
  0 <= done <= categories.size
    and @homes.is_valid(numbering)
    and identical(@homes.subtotals, earlier.homes.subtotals)
    and @extras.is_valid(numbering)
    and identical(@extras.subtotals, earlier.extras.subtotals)
    and every category: Mark {
      every each: Id {
        source = if not categories[..done].has(category) {
          each
        } else if each == id {
          last
        } else if each == last {
          id
        } else {
          each
        }

        @homes.has(category, each) == earlier.homes.has(category, source)
          and @extras.has(category, each) == earlier.extras.has(category, source)
      }
    }
}

proof fn relabeling_is_valid<K: Key + Copy + Owned>(
  unfiled: Entries<K>,
  relabeled: Entries<K>,
  after: Entries<K>,
  last: Id,
  id: Id,
  numbering: Numbering,
) {
  rows = unfiled.filings.entry_list()

  require unfiled.is_valid(numbering),
    last == rows.size - 1,
    id <= last,
    unfiled.filing(id).categories.size == 0
  require relabeled.is_relabeling(
    unfiled,
    last,
    id,
    unfiled.filing(last).categories.size,
    numbering,
  )
  require identical(after.homes, relabeled.homes), identical(after.extras, relabeled.extras)
  require identical(after.filings.entry_list(), rows.swap_removed(id))

  claim after.is_valid(numbering)

  prove every each: Id {
    after.filing(each).categories
      == unfiled.filing(if each == id { last } else if each == last { id } else { each }).categories
  }

  prove after.is_shelved()
  prove after.is_added_up()
}

// A renumbering, or the removal of a category that has no entries, needn't touch the entries.
pub proof fn follows_numbering<K: Key + Copy + Owned>(
  entries: Entries<K>,
  earlier: Numbering,
  numbering: Numbering,
) {
  require entries.is_valid(earlier), numbering.keeps_order_of(earlier)
  require every category: Mark {
    if earlier.has(category) and entries.uses(category) { numbering.has(category) }
  }

  claim entries.is_valid(numbering)

  survives_renumbering(entries.homes.subtotals, earlier, numbering)
  survives_renumbering(entries.extras.subtotals, earlier, numbering)
  has_own_tallies(entries.homes.subtotals, earlier.numbers)
  has_own_tallies(entries.extras.subtotals, earlier.numbers)
  prove every item in entries.homes.subtotals.items() { entries.homes.size_of(item.mark) > 0 }
  prove every item in entries.extras.subtotals.items() { entries.extras.size_of(item.mark) > 0 }
}
