// Builds large catalogs of several shapes, checks their answers against a search along the links,
// checks that their lists of ranges are short, and prints how long each step took. An argument sets
// the number of categories.
import catalog { Catalog }
import random
import ./checks { check, check_by_search, check_mean_ranges, timed }
import ./shapes { Large, Row, one_or_two, shuffled_paths }

fn main() {
  size = Env.args().first()?.to_int() else 200_000
  bushy(size)
  one_chain(size)
  backward_chain(size)
  star(size)
  from_paths(size) catch problem { panic("a tree's path was refused: {problem}") }
  for shape in Wide.all { reorganize(shape, size) }
}

// Each category has a random parent, and one in ten has two. So does each of three times as many
// entries.
fn bushy(size: Int) {
  var rng = random.new(1), large = Large.new()
  large.add_category(0)
  timed("bushy: add {size} categories", none, () => {
    for name in 1..size { large.add_category(name, one_or_two(edit rng, name)) }
  })

  timed("bushy: put {3 * size} entries", none, () => {
    for key in 0..3 * size { large.put(key, rng.below(1000), one_or_two(edit rng, size)) }
  })

  var related = 0, sum: i128 = 0
  timed("bushy: test {size} pairs", none, () => {
    for _ in 0..size {
      related += Int(large.is_under(rng.below(size), rng.below(size)))
    }
  })

  timed("bushy: total every category", none, () => for name in 0..size { sum += large.total(name) })
  timed("bushy: total the root", none, () => sum += large.total(0))
  timed("bushy: list the root", none, () => sum += large.entries_under(0).size)
  Console.print("bushy: {related} pairs are related, and the answers add up to {sum}")

  // One category in ten adds a range to the ancestors of its second parent, of which there are
  // about ln(size). Numbering it under the wrong one of its parents is enough to go over this
  // limit.
  most_ranges = 1.15 + F64(size).ln() / 10.0
  check_mean_ranges("bushy", large, most_ranges)

  timed("bushy: move {size / 100} categories", none, () => {
    for _ in 0..size / 100 {
      name = 1 + rng.below(size - 1)
      large.unlink(name, large.parents(name)[0])
      large.link(name, rng.below(name))
    }
  })

  // A move leaves a hole in the ranges of its old ancestors, and adds to those of its new ones.
  check_mean_ranges("bushy, moved", large, 1.25 * most_ranges)

  rebuilt = timed("bushy: rebuild", none, () => large.rebuilt())
  check_mean_ranges("bushy, rebuilt", rebuilt, most_ranges)
  for name in [0, 1, 2, 10, 100, 1000] {
    check_by_search("bushy", large, name)
    check_by_search("bushy, rebuilt", rebuilt, name)
  }
}

// The worst case for gaps, since each category goes in the newest one.
fn one_chain(size: Int) {
  var large = Large.new()
  large.add_category(0)
  timed("chain: add {size} categories", none, () => {
    for name in 1..size { large.add_category(name, [name - 1]) }
  })

  for key in 0..size { large.put(key, key, [key]) }
  check_mean_ranges("chain", large, 1.0)
  if large.renumberings() > size / 10 { panic("too many edits renumbered") }
  timed("chain: cut and rejoin", none, () => {
    large.unlink(size / 2, size / 2 - 1)
    _ = large.link(size / 2, size / 2 - 1)
  })

  check_mean_ranges("chain, rejoined", large, 1.0)
  check_by_search("chain, rebuilt", large.rebuilt(), 0)
  check_by_search("chain", large, size / 3)
}

// Each child is listed before its parent, so `of` has to follow the whole chain to find its top.
fn backward_chain(size: Int) {
  names = List.filled_by(size, name => name)
  var links = List.filled_by(size - 1, name => (name, name + 1))
  large = timed("backward chain: make it", none, () => Large.of(names, links))
  check_mean_ranges("backward chain", large, 1.0)
  check("backward chain", large.categories_under(size - 1) == names)

  links.push((size - 1, 0))
  _ = Large.of(names, links) catch :would_loop(_, _) { return }
  panic("a loop through the whole chain wasn't refused")
}

// One category with all the others as its children, and one entry that's in every child.
fn star(size: Int) {
  var large = Large.new()
  large.add_category(0)
  timed(
    "star: add {size} categories",
    none,
    () => for name in 1..size { large.add_category(name, [0]) },
  )
  timed("star: put an entry in all", none, () => large.put(0, 7, large.children(0)))
  check_mean_ranges("star", large, 1.0)
  check_by_search("star", large, 0)
  large.remove(0)
  timed("star: remove them", none, () => for name in 1..size { large.remove_category(name) })
  check_by_search("star", large, 0)
}

// Eight trees that are loaded from a path for each category, in a random order. With 200,000
// categories, they're six deep. The names are Texts, as a supplier's would be.
fn from_paths(size: Int) {
  rows =
    List.filled_by(size, name => Row { name, parents: if name < 8 { [] } else { [name / 8 - 1] } })
  paths: List<List<Text>> = shuffled_paths(rows, 3).map(path => path.map(name => "subject {name}"))
  var large = Catalog<Text, Int>.new(), created = 0
  timed("paths: load {size} categories", 25us * size, () => {
    for path in paths { created += large.add_path(path).size }
  })

  check("paths, new names", created == size)
  for path in paths {
    name = path[path.size - 1]
    check(name, large.parents(name) == path[..path.size - 1].last_items(1))
    check(name, large.ranges(name).size == 1)
  }

  Console.print("paths: {large.renumberings()} renumberings")
}

// How a wide category got its children. Those that were moved to it have numbers all over the
// catalog. If it's the root, its branch is the whole catalog.
type Wide = added | moved | root

// Like `bushy`, but one category has a tenth of the others as children, and a sixth of the entries.
fn with_wide_category(shape: Wide, size: Int, wide: Int) -> Large {
  var rng = random.new(2), large = Large.new()
  large.add_category(0)
  for name in 1..size {
    var parents = one_or_two(edit rng, name)
    is_child = name > wide and name % 10 == 0
    if is_child and shape != :moved { parents[0] = wide }
    large.add_category(name, parents)
    if is_child and shape == :moved and large.link(name, wide) { large.unlink(name, parents[0]) }
  }

  for key in 0..3 * size {
    var categories = one_or_two(edit rng, size)
    if key % 6 == 0 { categories[0] = wide }
    large.put(key, rng.below(1000), categories)
  }

  large
}

fn reorganize(shape: Wide, size: Int) {
  wide = if shape == :root { 0 } else { size / 200 }
  large = with_wide_category(shape, size, wide)
  child = large.children(wide).first_where(name => large.parents(name).size == 1)
    else panic("a child has one parent")

  edit_copy("{shape}: rename it", large, (edit copied) => copied.rename_category(wide, -1))
  edit_copy(
    "{shape}: merge it into a child",
    large,
    (edit copied) => copied.merge_category(wide, child),
  )
  if shape != :root {
    edit_copy(
      "{shape}: merge it into a stranger",
      large,
      (edit copied) => copied.merge_category(wide, wide + 1),
    )
  }

  edit_copy("{shape}: dissolve it", large, (edit copied) => _ = copied.dissolve_category(wide))
  edit_copy("{shape}: remove its branch", large, (edit copied) => _ = copied.remove_branch(wide))

  // The newest categories have little under them. If each of these edits went through the whole
  // catalog, they'd be well over the limit.
  edit_copy("{shape}: 4,000 edits of small categories", large, (edit copied) => {
    for name in reverse size - 4000..size {
      survivor = if name % 10 == 0 { wide } else { name - 4000 }
      match name % 4 {
        0 => copied.merge_category(name, survivor) catch :lies_between(_) {}
        1 => copied.rename_category(name, -name)
        2 => _ = copied.dissolve_category(name)
        else => _ = copied.remove_branch(name)
      }
    }
  })
}

// Times some edits of a copy of a catalog, and then checks the copy's answers. The aim is a second
// for 200,000 categories, and the limit leaves room for a slow machine.
fn edit_copy<E>(what: Str, large: Large, change: fn(edit Large) fails E) {
  var copied = copy large
  timed(what, 20us * large.categories().size, () => change(edit copied))

  names = copied.categories()
  if copied.size() != large.size()
      or copied.renumberings() != large.renumberings()
      or names.any(name => large.has_category(name) and copied.number(name) != large.number(name)) {
    panic("{what}: an entry was lost, or a number changed")
  }

  // The widest category's ancestors have the most to change, and its oldest child the most to keep.
  wide = large.categories().max_by(name => large.children(name).size) else panic("there's a root")
  for name in [large.parents(wide).first(), large.children(wide).min()] {
    if name is some(near) and copied.has_category(near) { check_by_search(what, copied, near) }
  }
}
