// The entries, and the categories that each is filed under.
//
// An entry's first category is its home, and any others are extras. Each entry has just one home,
// so the homes in some ranges add up with nothing counted twice, and without a look at any entry.
// Only the extras in those ranges are visited, to find the entries whose homes are elsewhere.
import ./numbering { Mark }
import ./ranges { Ranges }
import ./subtotals { Subtotals, Tally }

pub data Entry<K> { key: K, amount: Int }

// An entry's position in `filings`. A Map has fewer than 2^32 of them.
type Id = u32

type Filing { amount: Int, categories: List<Mark> }

pub type Entries<K: Key + Copy + Owned> {
  filings: Map<K, Filing>,
  homes: Shelves,
  // These are never summed, so their amounts are all 0.
  extras: Shelves,
}

pub fn Entries.new() -> Entries<K> {
  Entries { filings: Map(), homes: Shelves {}, extras: Shelves {} }
}

pub fn Entries.size(self) -> Size { @filings.size }

pub fn Entries.amount(self, key: K) -> Int? { @filings.get(key)?.amount }

pub fn Entries.categories(self, key: K) -> [Mark]? {
  from self

  (try @filings.get(key)).categories[..]
}

// Whether any entry is directly in a category.
pub fn Entries.uses(self, category: Mark) -> Bool {
  @homes.uses(category) or @extras.uses(category)
}

pub fn Entries.all(self) -> List<Entry<K>> {
  @filings.map((key, filing) => Entry { key, amount: filing.amount })
}

// Adds an entry, or replaces the one that has this key.
pub fn Entries.put(edit self, key: K, amount: Int, categories: [Mark], numbers: [Int]) {
  id = Id(@filings.position_or_insert(key, Filing { amount, categories: [] }))
  @unfile_everywhere(id, numbers)
  @filings.value_at(id).amount = amount
  for category in categories { _ = @file_by_id(id, category, numbers) }
}

pub fn Entries.remove(edit self, key: K, numbers: [Int]) -> Int? {
  id = try @id_of(key)
  @unfile_everywhere(id, numbers)

  // The Map moves its last entry into the gap, which gives that entry this id.
  last = Id(@filings.size - 1)
  for at, category in @filings.value_at(last).categories {
    edit shelves = if at == 0 { @homes } else { @extras }
    shelves.ids[category].swap_remove(last)
    shelves.ids[category].add(id)
  }

  @filings.swap_remove(key)?.amount
}

// Returns the amount that the entry had, or none if there's no such entry.
pub fn Entries.set_amount(edit self, key: K, amount: Int, numbers: [Int]) -> Int? {
  edit filing = try @filings.get(key)
  earlier = replace(edit filing.amount, amount)
  if filing.categories.first() is some(home) {
    @homes.subtotals.add(home, Tally { amount: i128(amount) - earlier }, numbers)
  }

  earlier
}

// Returns whether the entry is new to the category, or none if there's no such entry.
pub fn Entries.file(edit self, key: K, category: Mark, numbers: [Int]) -> Bool? {
  @file_by_id(try @id_of(key), category, numbers)
}

// Returns whether the entry was in the category, or none if there's no such entry.
pub fn Entries.unfile(edit self, key: K, category: Mark, numbers: [Int]) -> Bool? {
  id = try @id_of(key)
  edit filing = @filings.value_at(id)
  at = filing.categories.find(category) else return false
  filing.categories.remove(at)
  if at > 0 {
    @extras.remove(category, id, 0, numbers)
    return true
  }

  @homes.remove(category, id, filing.amount, numbers)
  if filing.categories.first() is some(new_home) {
    @extras.remove(new_home, id, 0, numbers)
    @homes.add(new_home, id, filing.amount, numbers)
  }

  true
}

pub fn Entries.tally_in(self, ranges: Ranges, numbers: [Int]) -> Tally {
  var tally = @homes.subtotals.sum_in(ranges, numbers)
  for id in @visitors_in(ranges, numbers) {
    tally = tally.plus(Tally { count: 1, amount: @filings.value_at(id).amount })
  }

  tally
}

pub fn Entries.list_in(self, ranges: Ranges, numbers: [Int]) -> List<Entry<K>> {
  var found = List<Entry<K>>()
  @homes.each_in(ranges, numbers, id => found.push(@entry(id)))
  for id in @visitors_in(ranges, numbers) { found.push(@entry(id)) }
  found
}

// The entries that are filed in these ranges, but whose homes are outside them.
fn Entries.visitors_in(self, ranges: Ranges, numbers: [Int]) -> Set<Id> {
  var visitors = Set<Id>()
  @extras.each_in(ranges, numbers, id => {
    home = @filings.value_at(id).categories[0]
    if not ranges.has(numbers, numbers[home]) { visitors.add(id) }
  })

  visitors
}

fn Entries.id_of(self, key: K) -> Id? { Id(try @filings.position(key)) }

fn Entries.entry(self, id: Id) -> Entry<K> {
  Entry { key: @filings.key_at(id), amount: @filings.value_at(id).amount }
}

fn Entries.file_by_id(edit self, id: Id, category: Mark, numbers: [Int]) -> Bool {
  edit filing = @filings.value_at(id)
  if filing.categories.is_empty() {
    @homes.add(category, id, filing.amount, numbers)
  } else {
    if filing.categories[0] == category or @extras.has(category, id) { return false }
    @extras.add(category, id, 0, numbers)
  }

  filing.categories.push(category)
  true
}

fn Entries.unfile_everywhere(edit self, id: Id, numbers: [Int]) {
  edit filing = @filings.value_at(id)
  home = filing.categories.first() else return
  @homes.remove(home, id, filing.amount, numbers)
  for category in filing.categories[1..] { @extras.remove(category, id, 0, numbers) }
  filing.categories.clear()
}

// The entries that are directly in each category, with subtotals that are kept in step.
type Shelves { ids: List<Set<Id>> = [], subtotals: Subtotals = Subtotals.new() }

fn Shelves.has(self, category: Mark, id: Id) -> Bool {
  @ids.get(category) is some(shelf) and shelf.has(id)
}

fn Shelves.uses(self, category: Mark) -> Bool {
  @ids.get(category) is some(shelf) and not shelf.is_empty()
}

fn Shelves.add(edit self, category: Mark, id: Id, amount: Int, numbers: [Int]) {
  @ids.grow_to(Int(category) + 1, Set())
  @ids[category].add(id)
  @subtotals.add(category, Tally { count: 1, amount }, numbers)
}

fn Shelves.remove(edit self, category: Mark, id: Id, amount: Int, numbers: [Int]) {
  @ids[category].swap_remove(id)
  @subtotals.add(category, Tally { count: -1, amount: -i128(amount) }, numbers)
}

fn Shelves.each_in(self, ranges: Ranges, numbers: [Int], visit: fn(Id)) {
  for category in @subtotals.marks_in(ranges, numbers) {
    for id in @ids[category] { visit(id) }
  }
}
