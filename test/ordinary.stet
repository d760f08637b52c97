// Loads, rebuilds and reorganizes ordinary catalogs at their full size. It fails if that's slow, if
// it makes too many ranges, or if an answer is wrong.
import random
import ./checks { check, range_counts, timed, timed_by_outcome }
import ./shapes { Large, Row, added_by_paths, added_from, chain, made_from, shuffled_paths, tree }

const shop = -3
const offers = -2
const sale = -1
const gifts = -4

// The key of an entry that's filed in every leaf.
const wrap = 0

fn main() {
  for is_shuffled in [false, true] { on_sale(is_shuffled) }
  for seed in 0..6 { with_shared_parents(seed) }
  for is_swapped in [false, true] {
    used_copy(is_swapped)
    two_chains(is_swapped)
  }

  linked_chains()
  leaves_under_a_path()
  crossed_chains()
  gift_wrap()
  for kind in SmallEdit.all { small_edits(kind) }
}

// Every other leaf of a tree is also on sale.
fn on_sale(is_shuffled: Bool) {
  size = 500_000
  var rows = tree(size), rng = random.new(1)
  for edit row in rows[size / 8..] {
    if row.name % 2 == 0 { row.parents.push(sale) }
  }

  if is_shuffled { rng.shuffle(edit rows[size / 8..]) }
  rows = chain([shop, offers, sale]) + rows

  what = if is_shuffled { "on sale, shuffled" } else { "on sale" }
  var all = List<Large>()
  all.push(timed("{what}: add", 5s, () => added_from(rows)))
  all.push(timed("{what}: make from links", 5s, () => made_from(rows)))
  all.push(timed("{what}: rebuild", 5s, () => all[0].rebuilt()))
  for edit large in all {
    for leaf in size / 8..size { large.put(leaf, 1, [leaf]) }
    check(what, large.parents(62_500) == [7812, sale] and large.total(0) == 437_500)
    check(what, large.total(sale) == 218_750 and large.total(shop) == 218_750)
  }

  // Each of these takes one range out of three long lists.
  edit large = all[0]
  timed("{what}: 8,000 small edits", 2s, () => {
    for leaf in 100_000..116_000 by 8 {
      large.unlink(leaf, sale)
      large.merge_category(leaf + 2, leaf + 3)
      large.dissolve_category(leaf + 4)
      large.remove_branch(leaf + 6)
    }
  })

  check(what, large.total(0) == 435_500 and large.total(shop) == 216_750)
}

// However many categories share a parent, and wherever their numbers fall in its ranges, loading
// takes time in step with the categories and ranges that it makes.
fn with_shared_parents(seed: Int) {
  size = 400_000
  var rng = random.new(u64(seed))
  (fanout, shared_count, depth) = (2 + rng.below(15), 1 + rng.below(3), 1 + rng.below(3))
  var rows = tree(size, fanout), shared_rows = List<Row>()

  // The shared parents are -1, -2 and so on, and each is at the end of a chain of its own.
  for last in 1..=shared_count {
    shared_rows.append(chain(List.filled_by(depth, step => -last - 10 * step).reversed()))
  }

  first_leaf = size / fanout + 1
  for edit row in rows[first_leaf..] {
    if rng.below(2) == 0 { row.parents.push(-1 - rng.below(shared_count)) }
  }

  if seed % 3 == 1 { rows[first_leaf..].reverse() }
  if seed % 3 == 2 { rng.shuffle(edit rows[first_leaf..]) }
  rows = shared_rows + rows

  _ = timed_by_outcome(
    "shared parents {seed}",
    large => 4us * (size + range_counts(large).sum()),
    () => if seed % 2 == 0 { added_from(rows) } else { added_by_paths(rows) },
  )
}

// A tree, and a used copy of it. Each used category is also under the one that it's a copy of.
fn used_copy(is_swapped: Bool) {
  size = 500_000
  var rows = tree(size)
  rows.push(Row { name: size, parents: [0] })
  for name in 1..size {
    rows.push(Row { name: size + name, parents: pair(name, size + (name - 1) / 8, is_swapped) })
  }

  what = if is_swapped { "used copy, swapped" } else { "used copy" }
  var large = timed("{what}: add", 5s, () => added_from(rows))
  check(what, range_counts(large).all(count => count <= 2))
  check(what, large.parents(size + 9) == if is_swapped { [size + 1, 9] } else { [9, size + 1] })
  for leaf in size / 8..size {
    large.put(leaf, 1, [leaf])
    large.put(size + leaf, 1, [size + leaf])
  }

  check(what, large.total(0) == 875_000 and large.total(size) == 437_500)
}

// Each step of a second chain is also under the same step of the first.
fn two_chains(is_swapped: Bool) {
  size = 10_000
  what = if is_swapped { "two chains, swapped" } else { "two chains" }
  var large = Large.new()
  timed("{what}: add", 1s, () => {
    large.add_path(List.filled_by(size, step => step))
    large.add_category(size, [0])
    for step in 1..size {
      large.add_category(size + step, pair(step, size + step - 1, is_swapped))
    }
  })

  check(what, range_counts(large).all(count => count <= 2))
}

// Each step of a chain is linked under every other step of one that's twice as long.
fn linked_chains() {
  size = 5000
  var large = Large.new()
  large.add_path(List.filled_by(2 * size, step => step))
  large.add_path(List.filled_by(size, step => -1 - step))
  for step in 0..size { large.link(-1 - step, 2 * step) }

  rebuilt = checked_rebuild("linked chains", 1s, large)
  check("linked chains", rebuilt.parents(-8) == [-7, 14])
  check("linked chains", rebuilt.is_under(-8, 14) and not rebuilt.is_under(-8, 15))
}

// A tree is loaded from its full paths, and then each leaf is linked under the end of another path.
fn leaves_under_a_path() {
  size = 200_000
  var large = Large.new()
  for path in shuffled_paths(tree(size), 2) { large.add_path(path) }
  large.add_path(List.filled_by(8, step => step - 8))
  for leaf in size / 8..size { large.link(leaf, -1) }
  _ = checked_rebuild("leaves under a path", 5s, large)
}

// Half of the leaves at the end of a long chain are also at the end of a shorter one, and were put
// there first. Numbering them all along the long one would take 400 million ranges.
fn crossed_chains() {
  size = 20_000
  var large = Large.of([size], [])
  large.add_path(List.filled_by(size, step => step))
  for leaf in 2 * size..4 * size {
    large.add_category(leaf, if leaf % 2 == 0 { [size - 1] } else { [size] })
  }

  for leaf in 2 * size..4 * size by 2 { large.link(leaf, size) }
  large.add_path(List.filled_by(size + 1, step => -1 - step))
  large.link(size, -1 - size)
  _ = checked_rebuild("crossed chains", 2s, large)
}

fn checked_rebuild(what: Str, limit: Duration, large: Large) -> Large {
  rebuilt = timed("{what}: rebuild", limit, () => large.rebuilt())
  (before, after) = (range_counts(large).sum(), range_counts(rebuilt).sum())
  Console.print("{what}: from {before} ranges to {after}")
  if after > before { panic("{what}: rebuilding made more ranges") }
  rebuilt
}

// A tree of 200,000, with wrap in every leaf.
fn wrapped_tree() -> Large {
  var large = added_from(tree(200_000))
  large.put(wrap, 5, List.filled_by(175_000, at => 25_000 + at))
  large
}

fn with_gifts(take large: Large) -> Large {
  var gifted = large
  gifted.add_category(gifts, List.filled_by(175_000, at => 25_000 + at))
  gifted
}

fn gift_wrap() {
  large = wrapped_tree()
  merged =
    edit_even_leaves("merge", large, (edit each, leaf) => each.merge_category(leaf, leaf + 1))
  remaining = merged.categories_of(wrap) else panic("wrap is in the map")
  check("merge", remaining.size == 171_000 and remaining[..3] == [25_001, 25_003, 25_005])

  pruned = edit_even_leaves("remove", large, (edit each, leaf) => _ = each.remove_branch(leaf))
  check("remove", pruned.categories_of(wrap) == remaining)

  dissolved =
    edit_even_leaves("dissolve", large, (edit each, leaf) => _ = each.dissolve_category(leaf))
  passed_on = dissolved.categories_of(wrap) else panic("wrap is in the map")
  check("dissolve", passed_on.size == 172_001)
  check("dissolve", passed_on[..5] == [3124, 25_001, 3125, 25_003, 25_005])

  gifted = edit_even_leaves(
    "merge, with gifts",
    with_gifts(large),
    (edit each, leaf) => each.merge_category(leaf, leaf + 1),
  )
  check("merge, with gifts", gifted.parents(gifts) == remaining)
}

fn edit_even_leaves<E>(what: Str, large: Large, change: fn(edit Large, Int) fails E) -> Large {
  var copied = copy large
  timed(
    "gift wrap: {what}",
    2s,
    () => for leaf in 25_000..33_000 by 2 { change(edit copied, leaf) },
  )
  check(what, copied.total(0) == 5 and copied.count(0) == 1)
  copied
}

type SmallEdit =
  | merge_leaves
  | merge_into_parent
  | merge_into_gifts
  | merge_stranger_into_gifts
  | dissolve_leaf
  | dissolve_parent
  | remove_leaf
  | remove_parent

// Any small edit is quick, wherever its categories come in the long lists of wrap and gifts. Those
// lists keep the same order as each other, though they're kept by different code.
fn small_edits(kind: SmallEdit) {
  var rng = random.new(u64(Int(kind))), large = with_gifts(wrapped_tree())

  // Each of these has eight leaves. None is used twice, so each is still there when its turn comes.
  var parents = List.filled_by(20_000, at => 4700 + at)
  rng.shuffle(edit parents)

  // Each category that goes costs a search of both lists, which is slow in a script's build.
  // Removing a parent takes away nine, and a stranger is in neither list.
  count = match kind {
    :remove_parent => 50
    :merge_stranger_into_gifts => 2000
    else => 500
  }

  timed("small edits: {kind}", 2s, () => {
    for at, parent in parents[..count] {
      leaf = 8 * parent + 1 + rng.below(8)
      match kind {
        :merge_leaves => large.merge_category(leaf, 8 * parents[count + at] + 1)
        :merge_into_parent => large.merge_category(leaf, parent)
        :merge_into_gifts => large.merge_category(leaf, gifts)
        :merge_stranger_into_gifts => {
          large.add_category(sale)
          large.merge_category(sale, gifts)
        }
        :dissolve_leaf => _ = large.dissolve_category(leaf)
        :dissolve_parent => _ = large.dissolve_category(parent)
        :remove_leaf => _ = large.remove_branch(leaf)
        :remove_parent => _ = large.remove_branch(parent)
      }
    }
  })

  check("{kind}", large.total(0) == 5 and large.is_under(gifts, 0))
  check("{kind}", kind == :merge_into_gifts or large.categories_of(wrap) == large.parents(gifts))
}

fn pair(a: Int, b: Int, is_swapped: Bool) -> List<Int> {
  if is_swapped { [b, a] } else { [a, b] }
}
