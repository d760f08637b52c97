// Times the loading of ordinary catalogs at their full size, and checks some of their answers.
import catalog { Catalog }
import random

type Large = Catalog<Int, Int>

// A category to add, and its parents in order.
data Row { name: Int, parents: List<Int> }

const shop = -3
const offers = -2
const sale = -1

fn main() {
  for is_shuffled in [false, true] { on_sale(is_shuffled) }
}

// Every other leaf of a tree is also on sale.
fn on_sale(is_shuffled: Bool) {
  size = 500_000
  var rows = tree(size), rng = random.new(1)
  for edit row in rows[size / 8..] {
    if row.name % 2 == 0 { row.parents.push(sale) }
  }

  if is_shuffled { rng.shuffle(edit rows[size / 8..]) }
  rows = chain([shop, offers, sale]) + rows

  what = if is_shuffled { "on sale, shuffled" } else { "on sale" }
  var all = List<Large>()
  all.push(timed("{what}: add", 5s, () => added_from(rows)))
  all.push(timed("{what}: make from links", 5s, () => made_from(rows)))
  all.push(timed("{what}: rebuild", 5s, () => all[0].rebuilt()))
  for edit large in all {
    for leaf in size / 8..size { large.put(leaf, 1, [leaf]) }
    check(what, large.parents(62_500) == [7812, sale] and large.total(0) == 437_500)
    check(what, large.total(sale) == 218_750 and large.total(shop) == 218_750)
  }
}

// Category 0 is at the top, and each has eight children. The leaves are those from size / 8 up.
fn tree(size: Int) -> List<Row> {
  List.filled_by(size, name => Row { name, parents: if name == 0 { [] } else { [(name - 1) / 8] } })
}

fn chain(names: [Int]) -> List<Row> {
  List.filled_by(names.size, at => Row { name: names[at], parents: names[..at].last_items(1) })
}

fn added_from(rows: [Row]) -> Large {
  var large = Large.new()
  for row in rows { large.add_category(row.name, row.parents) }
  large
}

fn made_from(rows: [Row]) -> Large {
  links = rows.flat_map(row => row.parents.map(parent => (row.name, parent)))
  Large.of(rows.map(row => row.name), links)
}

fn check(what: Str, is_right: Bool) {
  if not is_right { panic("{what}: an answer is wrong") }
}

fn timed<T, E>(what: Str, limit: Duration, work: fn() -> T fails E) -> T fails E {
  start = Clock.monotonic()
  outcome = work()
  took = Clock.monotonic() - start
  Console.print("{what}: {took.ms()} ms")
  if took > limit { panic("{what}: took {took}, and the limit is {limit}") }
  outcome
}
