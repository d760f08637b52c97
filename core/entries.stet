// The entries, and the categories that each is filed under.
//
// An entry's first category is its home, and any others are extras. Each entry has just one home,
// so the homes in some ranges add up with nothing counted twice, and without a look at any entry.
// Only the extras in those ranges are visited, to find the entries whose homes are elsewhere.
import ./numbering { Mark, Numbering }
import ./ranges { Ranges }
import ./shelves { Id, Shelves }
import ./subtotals { Tally }

pub data Entry<K> { key: K, amount: Int }

// An entry's Id is its position in `filings`.
type Filing { amount: Int, categories: List<Mark> }

pub type Entries<K: Key + Copy + Owned> {
  filings: Map<K, Filing>,
  homes: Shelves,
  // These are never summed, so their amounts are all 0.
  extras: Shelves,
}

pub fn Entries.new() -> Entries<K> {
  Entries { filings: Map(), homes: Shelves.new(), extras: Shelves.new() }
}

pub fn Entries.size(self) -> Size { @filings.size }

pub fn Entries.amount(self, key: K) -> Int? { @filings.get(key)?.amount }

pub fn Entries.categories(self, key: K) -> [Mark]? {
  from self

  (try @filings.get(key)).categories[..]
}

// Whether any entry is directly in a category.
pub fn Entries.uses(self, category: Mark) -> Bool {
  @homes.uses(category) or @extras.uses(category)
}

pub fn Entries.all(self) -> List<Entry<K>> {
  @filings.map((key, filing) => Entry { key, amount: filing.amount })
}

// Adds an entry, or replaces the one that has this key.
pub fn Entries.put(edit self, key: K, amount: Int, categories: [Mark], numbering: Numbering) {
  id = Id(@filings.position_or_insert(key, Filing { amount, categories: [] }))
  @unfile_everywhere(id, numbering)
  @filings.value_at(id).amount = amount
  for category in categories { _ = @file_by_id(id, category, numbering) }
}

pub fn Entries.remove(edit self, key: K, numbering: Numbering) -> Int? {
  id = try @id_of(key)
  @unfile_everywhere(id, numbering)

  // The Map moves its last entry into the gap, which gives that entry this id.
  last = Id(@filings.size - 1)
  for at, category in @filings.value_at(last).categories {
    edit shelves = if at == 0 { @homes } else { @extras }
    shelves.relabel(category, last, id)
  }

  @filings.swap_remove(key)?.amount
}

// Returns the amount that the entry had, or none if there's no such entry.
pub fn Entries.set_amount(edit self, key: K, amount: Int, numbering: Numbering) -> Int? {
  edit filing = try @filings.get(key)
  earlier = replace(edit filing.amount, amount)
  if filing.categories.first() is some(home) {
    @homes.adjust(home, i128(amount) - earlier, numbering)
  }

  earlier
}

// Returns whether the entry is new to the category, or none if there's no such entry.
pub fn Entries.file(edit self, key: K, category: Mark, numbering: Numbering) -> Bool? {
  @file_by_id(try @id_of(key), category, numbering)
}

// Returns whether the entry was in the category, or none if there's no such entry.
pub fn Entries.unfile(edit self, key: K, category: Mark, numbering: Numbering) -> Bool? {
  id = try @id_of(key)
  edit filing = @filings.value_at(id)
  at = filing.categories.find(category) else return false
  filing.categories.remove(at)
  if at > 0 {
    @extras.remove(category, id, 0, numbering)
    return true
  }

  @homes.remove(category, id, filing.amount, numbering)
  if filing.categories.first() is some(new_home) {
    @extras.remove(new_home, id, 0, numbering)
    @homes.add(new_home, id, filing.amount, numbering)
  }

  true
}

pub fn Entries.tally_in(self, ranges: Ranges, numbering: Numbering) -> Tally {
  var tally = @homes.subtotals.sum_in(ranges, numbering.numbers)
  for id in @visitors_in(ranges, numbering) {
    tally = tally.plus(Tally { count: 1, amount: @filings.value_at(id).amount })
  }

  tally
}

pub fn Entries.list_in(self, ranges: Ranges, numbering: Numbering) -> List<Entry<K>> {
  var found = List<Entry<K>>()
  for id in @homes.ids_in(ranges, numbering) { found.push(@entry(id)) }
  for id in @visitors_in(ranges, numbering) { found.push(@entry(id)) }
  found
}

// The entries that are filed in these ranges, but whose homes are outside them.
fn Entries.visitors_in(self, ranges: Ranges, numbering: Numbering) -> Set<Id> {
  var visitors = Set<Id>()
  for id in @extras.ids_in(ranges, numbering) {
    home = @filings.value_at(id).categories[0]
    if not ranges.has(numbering.numbers, numbering.numbers[home]) { visitors.add(id) }
  }

  visitors
}

fn Entries.id_of(self, key: K) -> Id? { Id(try @filings.position(key)) }

fn Entries.entry(self, id: Id) -> Entry<K> {
  Entry { key: @filings.key_at(id), amount: @filings.value_at(id).amount }
}

fn Entries.file_by_id(edit self, id: Id, category: Mark, numbering: Numbering) -> Bool {
  edit filing = @filings.value_at(id)
  if filing.categories.is_empty() {
    @homes.add(category, id, filing.amount, numbering)
  } else {
    if filing.categories[0] == category or @extras.has(category, id) { return false }
    @extras.add(category, id, 0, numbering)
  }

  filing.categories.push(category)
  true
}

fn Entries.unfile_everywhere(edit self, id: Id, numbering: Numbering) {
  edit filing = @filings.value_at(id)
  home = filing.categories.first() else return
  @homes.remove(home, id, filing.amount, numbering)
  for category in filing.categories[1..] { @extras.remove(category, id, 0, numbering) }
  filing.categories.clear()
}
