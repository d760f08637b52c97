// The entries, and the categories that each is filed under.
//
// An entry's first category is its home, and any others are extras. Each entry has just one home,
// so the homes in some ranges add up with nothing counted twice, and without a look at any entry.
// Only the extras in those ranges are visited, to find the entries whose homes are elsewhere.
import ./marks { is_replaced, replace_gone }
import ./numbering { Mark, Numbering }
import ./ranges { Ranges }
import ./shelves { Id, Shelves, has_place }
import ./subtotals { Item, Tally, has_own_tallies, survives_renumbering }

part proofs/entries

pub data Entry<K> { key: K, amount: Int }

// An entry's Id is its position in `filings`.
type Filing { amount: Int, categories: List<Mark> }

// Which of a category's two shelves an entry is on, if it's on either.
type Place = home | extra | nowhere

// The place that goes with a position in an entry's list of categories.
fn place_at(position: Size) -> Place {
  if position == 0 { :home } else { :extra }
}

pub type Entries<K: Key + Copy + Owned> {
  filings: Map<K, Filing>,
  homes: Shelves,
  // These are never summed, so their amounts are all 0.
  extras: Shelves,
}

pub fn Entries.new() -> Entries<K> {
  claim result.size() == 0 and every numbering: Numbering { result.is_valid(numbering) }

  Entries { filings: Map(), homes: Shelves.new(), extras: Shelves.new() }
}

pub fn Entries.size(self) -> Size { @filings.size }

pub fn Entries.amount(self, key: K) -> Int? { @filings.get(key)?.amount }

pub fn Entries.categories(self, key: K) -> [Mark]? {
  from self

  (try @filings.get(key)).categories[..]
}

// Whether any entry is directly in a category.
pub fn Entries.uses(self, category: Mark) -> Bool {
  claim if @is_shelved() {
    result == any key: K { @is_filed(key, category) }
  }

  @homes.uses(category) or @extras.uses(category)
}

pub fn Entries.all(self) -> List<Entry<K>> {
  claim identical(result, @listed())
  claim result.all_distinct(entry => entry.key)
  claim every entry in result { @amount(entry.key) == entry.amount }
  claim every key: K {
    if @amount(key) is not none {
      any entry in result { entry.key == key }
    }
  }

  @filings.map((key, filing) => Entry { key, amount: filing.amount })
}

// Adds an entry, or replaces the one that has this key.
pub fn Entries.put(edit self, key: K, amount: Int, categories: [Mark], numbering: Numbering) {
  spec is_sound = (old self).is_valid(numbering)
    and numbering.is_valid()
    and every category in categories { numbering.has(category) }
  claim if is_sound {
    @is_valid(numbering) and @keeps_others(old self, key) and @amount(key) == amount
  }

  claim if is_sound {
    every category: Mark { @is_filed(key, category) == categories.has(category) }
  }

  id = Id(@filings.position_or_insert(key, Filing { amount, categories: [] }))
  prove if is_sound { @is_valid(numbering) and @keeps_others(old self, key) }
  @unfile_everywhere(id, numbering)
  @filings.value_at(id).amount = amount
  for done, category in categories {
    invariant if is_sound { @is_valid(numbering) and @keeps_others(old self, key) }
    invariant if is_sound { @filings.position(key) == id and @amount(key) == amount }
    invariant if is_sound {
      every each: Mark { @is_filed(key, each) == categories[..done].has(each) }
    }

    _ = @file_by_id(id, category, numbering)
  }
}

pub fn Entries.remove(edit self, key: K, numbering: Numbering) -> Int? {
  spec is_sound = (old self).is_valid(numbering) and numbering.is_valid()
  claim if is_sound { @is_valid(numbering) and @keeps_others(old self, key) }
  claim if is_sound { result == (old self).amount(key) and @amount(key) is none }

  id = try @id_of(key)
  @unfile_everywhere(id, numbering)

  // The Map moves its last entry into the gap, which gives that entry this id.
  last = Id(@filings.size - 1)
  spec unfiled = self
  for at, category in @filings.value_at(last).categories {
    invariant if is_sound { @is_relabeling(unfiled, last, id, at, numbering) }

    prove if is_sound {
      if at == 0 { unfiled.homes.has(category, last) } else { unfiled.extras.has(category, last) }
    }

    edit shelves = if place_at(at) == :home { @homes } else { @extras }
    shelves.relabel(category, last, id)
  }

  spec relabeled = self
  removed = @filings.swap_remove(key)
  proof if is_sound {
    relabeling_is_valid(unfiled, relabeled, self, last, id, numbering)
  }

  removed?.amount
}

// Returns the amount that the entry had, or none if there's no such entry.
pub fn Entries.set_amount(edit self, key: K, amount: Int, numbering: Numbering) -> Int? {
  claim if (old self).is_valid(numbering) and numbering.is_valid() { @is_valid(numbering) }
  claim result == (old self).amount(key) and @keeps_others(old self, key)
  claim if result is none { identical(self, old self) } else { @amount(key) == amount }
  claim every category: Mark {
    @is_filed(key, category) == (old self).is_filed(key, category)
  }

  edit filing = try @filings.get(key)
  earlier = replace(edit filing.amount, amount)
  if filing.categories.first() is some(home) {
    @homes.adjust(home, i128(amount) - earlier, numbering)
  }

  earlier
}

// Returns whether the entry is new to the category, or none if there's no such entry.
pub fn Entries.file(edit self, key: K, category: Mark, numbering: Numbering) -> Bool? {
  spec is_sound =
    (old self).is_valid(numbering) and numbering.is_valid() and numbering.has(category)
  claim (result is none) == ((old self).amount(key) is none)
  claim if result is none { identical(self, old self) }
  claim if is_sound {
    @is_valid(numbering) and @keeps_others(old self, key) and @amount(key) == (old self).amount(key)
  }

  claim if is_sound and result is some(is_new) {
    is_new == not (old self).is_filed(key, category) and every each: Mark {
      @is_filed(key, each) == ((old self).is_filed(key, each) or each == category)
    }
  }

  @file_by_id(try @id_of(key), category, numbering)
}

// Returns whether the entry was in the category, or none if there's no such entry.
pub fn Entries.unfile(edit self, key: K, category: Mark, numbering: Numbering) -> Bool? {
  spec is_sound = (old self).is_valid(numbering) and numbering.is_valid()
  claim (result is none) == ((old self).amount(key) is none)
  claim if result is none { identical(self, old self) }
  claim if is_sound {
    @is_valid(numbering) and @keeps_others(old self, key) and @amount(key) == (old self).amount(key)
  }

  claim if is_sound and result is some(was_filed) {
    was_filed == (old self).is_filed(key, category) and every each: Mark {
      @is_filed(key, each) == ((old self).is_filed(key, each) and each != category)
    }
  }

  id = try @id_of(key)
  edit categories = @filings.value_at(id).categories
  at = categories.find(category) else return false
  categories.remove(at)
  proof if is_sound { drops_just_one((old self).filing(id).categories, at) }
  proof if is_sound { files_under_marks(old self, id, numbering) }
  @move(id, category, place_at(at), :nowhere, numbering)
  if at == 0 { @shelve_new_home(id, numbering) }
  proof if is_sound { reshelving_is_valid(old self, self, id, numbering) }
  true
}

// Files the entries of some categories that are going under their heirs instead. Returns the keys
// of those that this leaves with no category.
pub fn Entries.pass_on(edit self, gone: Set<Mark>, heirs: [Mark], numbering: Numbering) -> List<K> {
  spec is_sound = (old self).is_valid(numbering)
    and numbering.is_valid()
    and every heir in heirs { numbering.has(heir) }
  claim if is_sound { @is_valid(numbering) and @keeps_amounts_of(old self) }
  claim if is_sound {
    @is_passed_on(old self, gone, heirs) and @lists_unfiled(old self, result)
  }

  ids = @ids_filed_in(gone).into_list()
  for done, id in ids {
    invariant if is_sound {
      @is_valid(numbering) and @is_passing_on(old self, gone, heirs, ids[..done])
    }

    spec before = self
    @pass_on_one(id, gone, heirs, numbering)
    prove if is_sound { not ids[..done].has(id) }
    proof if is_sound {
      passes_one_more(old self, before, self, gone, heirs, ids[..done], id)
    }
  }

  unfiled = ids.filter(id => @filings.value_at(id).categories.is_empty())
  keys: List<K> = unfiled.map(id => @filings.key_at(id))
  proof if is_sound {
    passing_on_is_complete(old self, self, gone, heirs, ids, unfiled, keys)
  }

  keys
}

pub fn Entries.tally_in(self, ranges: Ranges, numbering: Numbering) -> Tally {
  spec is_sound = @is_valid(numbering) and ranges.is_valid(numbering.numbers)
  claim if is_sound {
    result.amount == @listed()
        .sum(entry => if @is_in(entry.key, ranges, numbering) { entry.amount } else { 0 })
      and result.count == @listed().count(entry => @is_in(entry.key, ranges, numbering))
  }

  var tally = @homes.subtotals.sum_in(ranges, numbering.numbers)
  spec at_home = tally
  visitors = @visitors_in(ranges, numbering)
  for id in visitors {
    tally = tally.plus(Tally { count: 1, amount: @filings.value_at(id).amount })
  }

  prove tally.amount == at_home.amount + visitors.keys().sum(id => @filing(id).amount)
  prove tally.count == at_home.count + visitors.size
  proof if is_sound { counts_each_once(self, ranges, numbering, visitors.keys()) }
  tally
}

pub fn Entries.list_in(self, ranges: Ranges, numbering: Numbering) -> List<Entry<K>> {
  spec is_sound = @is_valid(numbering) and ranges.is_valid(numbering.numbers)
  claim if is_sound { result.all_distinct(entry => entry.key) }
  claim if is_sound {
    every entry in result {
      @amount(entry.key) == entry.amount and @is_in(entry.key, ranges, numbering)
    }
  }

  claim if is_sound {
    every key: K {
      if @is_in(key, ranges, numbering) {
        any entry in result { entry.key == key }
      }
    }
  }

  var ids = @homes.ids_in(ranges, numbering)
  ids.append(@visitors_in(ranges, numbering).keys())
  prove if is_sound { ids.all_distinct(id => id) }
  prove if is_sound {
    every id: Id { ids.has(id) == @filing(id).is_in(ranges, numbering) }
  }

  ids.map(id => @entry(id))
}

// The entries that are filed in these ranges, but whose homes are outside them.
fn Entries.visitors_in(self, ranges: Ranges, numbering: Numbering) -> Set<Id> {
  spec is_sound = @is_valid(numbering) and ranges.is_valid(numbering.numbers)
  claim if is_sound {
    every id: Id { result.has(id) == @filing(id).visits(ranges, numbering) }
  }

  var visitors = Set<Id>()
  ids = @extras.ids_in(ranges, numbering)
  for done, id in ids {
    invariant if is_sound {
      every each: Id {
        visitors.has(each)
          == (ids[..done].has(each) and not @filing(each).lives_in(ranges, numbering))
      }
    }

    home = @filings.value_at(id).categories[0]
    if not ranges.has(numbering.numbers, numbering.numbers[home]) { visitors.add(id) }
  }

  visitors
}

// The entries that are directly in any of these categories.
fn Entries.ids_filed_in(self, categories: Set<Mark>) -> Set<Id> {
  claim if @is_shelved() {
    every id: Id {
      result.has(id) == any category in @filing(id).categories { categories.has(category) }
    }
  }

  var ids = Set<Id>()
  for category in categories {
    invariant if @is_shelved() {
      every id: Id {
        ids.has(id)
          == any each in @filing(id).categories { categories.has(each) and not _rest.has(each) }
      }
    }

    ids.extend(@homes.ids_at(category))
    ids.extend(@extras.ids_at(category))
  }

  ids
}

fn Entries.id_of(self, key: K) -> Id? { Id(try @filings.position(key)) }

fn Entries.entry(self, id: Id) -> Entry<K> {
  Entry { key: @filings.key_at(id), amount: @filings.value_at(id).amount }
}

fn Entries.file_by_id(edit self, id: Id, category: Mark, numbering: Numbering) -> Bool {
  spec is_sound =
    (old self).is_valid(numbering) and numbering.is_valid() and numbering.has(category)
  spec filed = (old self).filing(id).categories
  claim if is_sound { @is_valid(numbering) and result == not filed.has(category) }
  claim @refiles(old self, id, if result { filed + [category] } else { filed })

  count = @filings.value_at(id).categories.size
  if count > 0 and @place_in(id, category) != :nowhere { return false }
  @filings.value_at(id).categories.push(category)
  @move(id, category, :nowhere, place_at(count), numbering)
  proof if is_sound { reshelving_is_valid(old self, self, id, numbering) }
  true
}

// This only goes to the shelves that may change, however many others the entry is on.
fn Entries.pass_on_one(edit self, id: Id, gone: Set<Mark>, heirs: [Mark], numbering: Numbering) {
  spec filed = (old self).filing(id).categories
  spec is_sound = (old self).is_valid(numbering)
    and numbering.is_valid()
    and (every heir in heirs { numbering.has(heir) })
    and any category in filed { gone.has(category) }
  claim if is_sound {
    @is_valid(numbering) and @refiles(old self, id, @filing(id).categories)
  }

  claim if is_sound {
    is_replaced(@filing(id).categories, filed, gone.keys(), heirs)
  }

  lost = @categories_among(id, gone)
  loses_home = lost.has(@filings.value_at(id).categories[0])
  @unshelve(id, lost, numbering)

  replace_gone(edit @filings.value_at(id).categories, lost, heirs)
  spec (cleared, now) = (self, @filing(id).categories)
  prove if is_sound { is_replaced(now, filed, lost, heirs) }
  proof if is_sound { replaces_alike(now, filed, lost, gone, heirs) }
  proof if is_sound {
    is_ready_for_heirs(old self, self, id, lost, heirs, numbering)
  }

  prove if is_sound { @is_reshelving(old self, id, numbering) }

  if loses_home { @shelve_new_home(id, numbering) }
  spec housed = self
  prove if is_sound { @is_reshelving(old self, id, numbering) }
  prove if is_sound {
    @shelves_home(cleared, id, if loses_home { now.first() } else { none })
  }

  prove if is_sound {
    every category: Mark { @homes.has(category, id) == (now.first() == category) }
  }

  @shelve_extras(id, heirs, numbering)
  prove if is_sound { @is_reshelving(housed, id, numbering) }
  proof if is_sound {
    passing_on_is_valid(old self, cleared, housed, self, id, lost, heirs, numbering)
  }
}

// Those of an entry's categories that are in a set. This goes through the shorter of the two.
fn Entries.categories_among(self, id: Id, wanted: Set<Mark>) -> List<Mark> {
  claim if @is_shelved() {
    result.all_distinct(category => category) and every category: Mark {
      result.has(category) == (wanted.has(category) and @filing(id).categories.has(category))
    }
  }

  categories = @filings.value_at(id).categories
  if categories.size <= wanted.size { return categories.filter(category => wanted.has(category)) }
  var found = wanted.keys()
  found.retain(category => @place_in(id, category) != :nowhere)
  found
}

// Takes an entry off the shelves of some of its categories, and leaves its list as it is.
fn Entries.unshelve(edit self, id: Id, categories: [Mark], numbering: Numbering) {
  spec is_sound = (old self).is_valid(numbering)
    and numbering.is_valid()
    and categories.all_distinct(category => category)
    and every category in categories { (old self).filing(id).categories.has(category) }
  claim identical(@filings, old @filings)
  claim if is_sound {
    @is_reshelving(old self, id, numbering) and @shelves_but(old self, id, categories)
  }

  for done, category in categories {
    invariant if is_sound {
      @is_reshelving(old self, id, numbering) and @shelves_but(old self, id, categories[..done])
    }

    @move(id, category, @place_in(id, category), :nowhere, numbering)
  }
}

// Makes an entry's first category its home, once it has lost the home that it had.
fn Entries.shelve_new_home(edit self, id: Id, numbering: Numbering) {
  spec first = (old self).filing(id).categories.first()
  spec is_sound = (old self).has_valid_shelves(numbering)
    and if first is some(home) { numbering.has(home) and not (old @homes).has(home, id) }
  claim identical(@filings, old @filings)
  claim if is_sound {
    @is_reshelving(old self, id, numbering) and @shelves_home(old self, id, first)
  }

  home = @filings.value_at(id).categories.first() else return
  @move(id, home, if @extras.has(home, id) { :extra } else { :nowhere }, :home, numbering)
}

// Makes an entry an extra in each of these categories that it has no place in yet.
fn Entries.shelve_extras(edit self, id: Id, categories: [Mark], numbering: Numbering) {
  spec is_sound = (old self).has_valid_shelves(numbering) and every category in categories {
    numbering.has(category)
      and (old @homes).has(category, id) == (old self).filing(id).has_home(category)
  }

  claim identical(@filings, old @filings)
  claim if is_sound {
    @is_reshelving(old self, id, numbering) and @shelves_also(old self, id, categories)
  }

  for done, category in categories {
    invariant if is_sound {
      @is_reshelving(old self, id, numbering) and @shelves_also(old self, id, categories[..done])
    }

    if @place_in(id, category) == :nowhere { @move(id, category, :nowhere, :extra, numbering) }
  }
}

fn Entries.unfile_everywhere(edit self, id: Id, numbering: Numbering) {
  spec is_sound = (old self).is_valid(numbering) and numbering.is_valid()
  claim if is_sound { @is_valid(numbering) }
  claim @refiles(old self, id, [])

  spec filed = @filing(id).categories
  for at in 0..@filings.value_at(id).categories.size {
    invariant if is_sound {
      @is_reshelving(old self, id, numbering) and @shelves_but(old self, id, filed[..at])
    }

    prove if is_sound {
      not filed[..at].has(filed[at]) and (filed[at] == filed[0]) == (at == 0)
    }

    @move(id, @filings.value_at(id).categories[at], place_at(at), :nowhere, numbering)
  }

  @filings.value_at(id).categories.clear()
  proof if is_sound { reshelving_is_valid(old self, self, id, numbering) }
}

// Finds an entry's place in a category without a search of its list, which may be long.
fn Entries.place_in(self, id: Id, category: Mark) -> Place {
  if @filings.value_at(id).categories.first() == category { return :home }
  if @extras.has(category, id) { :extra } else { :nowhere }
}

// Moves an entry between a category's shelves. Its home carries its amount, and an extra carries 0.
// Most callers name a place outright, so inlining this leaves them just the one step.
inline fn Entries.move(
  edit self,
  id: Id,
  category: Mark,
  from: Place,
  to: Place,
  numbering: Numbering,
) {
  spec is_sound = (old self).has_valid_shelves(numbering)
    and (old self).is_at(id, category, from)
    and (to == :nowhere or numbering.has(category))
  claim identical(@filings, old @filings)
  claim if is_sound {
    @is_reshelving(old self, id, numbering) and @is_at(id, category, to)
  }

  claim every other: Mark { other == category or @has_place_of(old self, id, other) }

  amount = @filings.value_at(id).amount
  match from {
    :home => @homes.remove(category, id, amount, numbering)
    :extra => @extras.remove(category, id, 0, numbering)
    :nowhere => {}
  }

  match to {
    :home => @homes.add(category, id, amount, numbering)
    :extra => @extras.add(category, id, 0, numbering)
    :nowhere => {}
  }
}

// The claims above are written in terms of these.

pub spec fn Entries.is_filed(self, key: K, category: Mark) -> Bool {
  @filings.get(key) is some(filing) and filing.categories.has(category)
}

pub spec fn Entries.is_filed_at(self, key: K, at: Int, category: Mark) -> Bool {
  @filings.get(key) is some(filing) and filing.categories.get(at) == category
}

pub spec fn Entries.keeps_amounts_of(self, earlier: Entries<K>) -> Bool {
  identical(@listed(), earlier.listed()) and every key: K { @amount(key) == earlier.amount(key) }
}

pub spec fn Entries.is_passed_on(
  self,
  earlier: Entries<K>,
  gone: Set<Mark>,
  heirs: [Mark],
) -> Bool {
  every key: K {
    every category: Mark {
      @is_filed(key, category)
        == ((earlier.is_filed(key, category) and not gone.has(category))
          or (heirs.has(category)
            and any each: Mark { gone.has(each) and earlier.is_filed(key, each) }))
    }
  }
}

// These are the keys, each once, of the entries that had a category earlier and now have none.
pub spec fn Entries.lists_unfiled(self, earlier: Entries<K>, keys: [K]) -> Bool {
  keys.all_distinct(key => key) and every key: K {
    keys.has(key) == (earlier.has_a_category(key) and not @has_a_category(key))
  }
}

pub spec fn Entries.has_a_category(self, key: K) -> Bool {
  any category: Mark { @is_filed(key, category) }
}

// Whether any of an entry's categories is in these ranges.
pub spec fn Entries.is_in(self, key: K, ranges: Ranges, numbering: Numbering) -> Bool {
  @filings.get(key) is some(filing) and filing.is_in(ranges, numbering)
}

pub spec fn Entries.listed(self) -> [Entry<K>] {
  @filings.entry_list().map(row => Entry { key: row.key, amount: row.value.amount })
}

// Every entry but this one has the amount and the categories that it had earlier.
pub spec fn Entries.keeps_others(self, earlier: Entries<K>, key: K) -> Bool {
  every other: K {
    other == key or identical(@filings.get(other), earlier.filings.get(other))
  }
}

// Each entry is on the shelves of just its own categories, and each subtotal is that of its homes.
pub spec fn Entries.is_valid(self, numbering: Numbering) -> Bool {
  @homes.is_valid(numbering) and @extras.is_valid(numbering) and @is_shelved() and @is_added_up()
}
