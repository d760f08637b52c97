// Builds the large catalogs that the scripts in this folder start from.
import catalog { Catalog }
import random

pub type Large = Catalog<Int, Int>

// A category to add, and its parents in order.
pub data Row { name: Int, parents: List<Int> }

// Category 0 is at the top, and the others fill the levels beneath it in order.
pub fn tree(size: Int, fanout: Int = 8) -> List<Row> {
  List.filled_by(size, name => Row {
    name,
    parents: if name == 0 { [] } else { [(name - 1) / fanout] },
  })
}

pub fn chain(names: [Int]) -> List<Row> {
  List.filled_by(names.size, at => Row { name: names[at], parents: names[..at].last_items(1) })
}

pub const shop = -3
const offers = -2
pub const sale = -1

// A tree of 500,000, in which every other leaf is also under shop > offers > sale.
pub fn tree_on_sale(is_shuffled: Bool) -> List<Row> {
  var rows = tree(500_000), rng = random.new(1)
  for edit row in rows[62_500..] {
    if row.name % 2 == 0 { row.parents.push(sale) }
  }

  if is_shuffled { rng.shuffle(edit rows[62_500..]) }
  chain([shop, offers, sale]) + rows
}

pub fn one_or_two(edit rng: random.Rng, limit: Int) -> List<Int> {
  List.filled_by(if rng.below(10) == 0 { 2 } else { 1 }, _ => rng.below(limit))
}

pub fn added_from(rows: [Row]) -> Large {
  var large = Large.new()
  for row in rows { large.add_category(row.name, row.parents) }
  large
}

// Each parent after a category's first is linked by a path of its own.
pub fn added_by_paths(rows: [Row]) -> Large {
  var large = Large.new()
  for row in rows {
    if row.parents.is_empty() { large.add_path([row.name]) }
    for parent in row.parents { large.add_path([parent, row.name]) }
  }

  large
}

pub fn made_from(rows: [Row]) -> Large {
  links = rows.flat_map(row => row.parents.map(parent => (row.name, parent)))
  Large.of(rows.map(row => row.name), links)
}

// The full path to each category of some trees, in a random order. Each row's name has to be its
// position, and its parent has to come before it.
pub fn shuffled_paths(rows: [Row], seed: u64) -> List<List<Int>> {
  var rng = random.new(seed), paths = List<List<Int>>()
  for row in rows {
    above: List<Int> = if row.parents is [parent] { paths[parent] } else { [] }
    paths.push(above + [row.name])
  }

  rng.shuffle(edit paths)
  paths
}
