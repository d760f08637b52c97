// Builds large catalogs of several shapes, checks their answers against a search along the links,
// checks that their lists of ranges are short, and prints how long each step took. An argument sets
// the number of categories.
import catalog { Catalog }
import random

type Large = Catalog<Int, Int>

fn main() {
  size = Env.args().first()?.to_int() else 200_000
  bushy(size)
  chain(size)
  backward_chain(size)
  star(size)
  from_paths(size) catch problem { panic("a tree's path was refused: {problem}") }
  for shape in Wide.all { reorganize(shape, size) }
}

// Each category has a random parent, and one in ten has two. So does each of three times as many
// entries.
fn bushy(size: Int) {
  var rng = random.new(1), large = Large.new()
  large.add_category(0)
  timed("bushy: add {size} categories", () => {
    for name in 1..size { large.add_category(name, one_or_two(edit rng, name)) }
  })

  timed("bushy: put {3 * size} entries", () => {
    for key in 0..3 * size { large.put(key, rng.below(1000), one_or_two(edit rng, size)) }
  })

  var related = 0, sum: i128 = 0
  timed("bushy: test {size} pairs", () => {
    for _ in 0..size {
      related += Int(large.is_under(rng.below(size), rng.below(size)))
    }
  })

  timed("bushy: total every category", () => for name in 0..size { sum += large.total(name) })
  timed("bushy: total the root", () => sum += large.total(0))
  timed("bushy: list the root", () => sum += large.entries_under(0).size)
  Console.print("bushy: {related} pairs are related, and the answers add up to {sum}")

  // One category in ten adds a range to the ancestors of its second parent, of which there are
  // about ln(size). Numbering it under the wrong one of its parents is enough to go over this
  // limit.
  most_ranges = 1.15 + F64(size).ln() / 10.0
  check_ranges("bushy", large, most_ranges)

  timed("bushy: move {size / 100} categories", () => {
    for _ in 0..size / 100 {
      name = 1 + rng.below(size - 1)
      large.unlink(name, large.parents(name)[0])
      large.link(name, rng.below(name))
    }
  })

  // A move leaves a hole in the ranges of its old ancestors, and adds to those of its new ones.
  check_ranges("bushy, moved", large, 1.25 * most_ranges)

  var rebuilt = Large.new()
  timed("bushy: rebuild", () => rebuilt = large.rebuilt())
  check_ranges("bushy, rebuilt", rebuilt, most_ranges)
  for name in [0, 1, 2, 10, 100, 1000] {
    check(large, name)
    check(rebuilt, name)
  }
}

// The worst case for gaps, since each category goes in the newest one.
fn chain(size: Int) {
  var large = Large.new()
  large.add_category(0)
  timed("chain: add {size} categories", () => {
    for name in 1..size { large.add_category(name, [name - 1]) }
  })

  for key in 0..size { large.put(key, key, [key]) }
  check_ranges("chain", large, 1.0)
  if large.renumberings() > size / 10 { panic("too many edits renumbered") }
  timed("chain: cut and rejoin", () => {
    large.unlink(size / 2, size / 2 - 1)
    large.link(size / 2, size / 2 - 1)
  })

  check_ranges("chain, rejoined", large, 1.0)
  check(large.rebuilt(), 0)
  check(large, size / 3)
}

// Each child is listed before its parent, so `of` has to follow the whole chain to find its top.
fn backward_chain(size: Int) {
  names = List.filled_by(size, name => name)
  var links = List.filled_by(size - 1, name => (name, name + 1)), large = Large.new()
  timed("backward chain: make it", () => large = Large.of(names, links))
  check_ranges("backward chain", large, 1.0)
  if large.categories_under(size - 1) != names { panic("the chain isn't as it was given") }

  links.push((size - 1, 0))
  _ = Large.of(names, links) catch :would_loop(_, _) { return }
  panic("a loop through the whole chain wasn't refused")
}

// One category with all the others as its children, and one entry that's in every child.
fn star(size: Int) {
  var large = Large.new()
  large.add_category(0)
  timed("star: add {size} categories", () => for name in 1..size { large.add_category(name, [0]) })
  timed("star: put an entry in all", () => large.put(0, 7, large.children(0)))
  check_ranges("star", large, 1.0)
  check(large, 0)
  large.remove(0)
  timed("star: remove them", () => for name in 1..size { large.remove_category(name) })
  check(large, 0)
}

// A tree that's loaded from a path for each category, in a random order. With 200,000 categories,
// it's six deep. The names are Texts, as a supplier's would be.
fn from_paths(size: Int) {
  fanout = 8
  var rng = random.new(3), paths = List<List<Text>>()
  for at in 0..size {
    above: List<Text> = if at < fanout { [] } else { paths[at / fanout - 1] }
    paths.push(above + ["subject {at}"])
  }

  rng.shuffle(edit paths)
  var large = Catalog<Text, Int>.new(), created = 0
  start = Clock.monotonic()
  timed("paths: load {size} categories", () => {
    for path in paths { created += large.add_path(path).size }
  })

  if Clock.monotonic() - start > 25us * size { panic("paths: too slow") }
  if created != size { panic("paths: {created} categories were reported as new") }
  for path in paths {
    name = path[path.size - 1]
    if large.parents(name) != path[..path.size - 1].last_items(1) or large.ranges(name).size != 1 {
      panic("paths: {name} has the wrong parents, or several ranges")
    }
  }

  Console.print("paths: {large.renumberings()} renumberings")
}

// How a wide category got its children. Those that were moved to it have numbers all over the
// catalog. If it's the root, its branch is the whole catalog.
type Wide = added | moved | root

// Like `bushy`, but one category has a tenth of the others as children, and a sixth of the entries.
fn with_wide_category(shape: Wide, size: Int, wide: Int) -> Large {
  var rng = random.new(2), large = Large.new()
  large.add_category(0)
  for name in 1..size {
    var parents = one_or_two(edit rng, name)
    is_child = name > wide and name % 10 == 0
    if is_child and shape != :moved { parents[0] = wide }
    large.add_category(name, parents)
    if is_child and shape == :moved and large.link(name, wide) { large.unlink(name, parents[0]) }
  }

  for key in 0..3 * size {
    var categories = one_or_two(edit rng, size)
    if key % 6 == 0 { categories[0] = wide }
    large.put(key, rng.below(1000), categories)
  }

  large
}

fn reorganize(shape: Wide, size: Int) {
  wide = if shape == :root { 0 } else { size / 200 }
  large = with_wide_category(shape, size, wide)
  child = large.children(wide).first_where(name => large.parents(name).size == 1)
    else panic("a child has one parent")

  edit_copy("{shape}: rename it", large, (edit copied) => copied.rename_category(wide, -1))
  edit_copy(
    "{shape}: merge it into a child",
    large,
    (edit copied) => copied.merge_category(wide, child),
  )
  if shape != :root {
    edit_copy(
      "{shape}: merge it into a stranger",
      large,
      (edit copied) => copied.merge_category(wide, wide + 1),
    )
  }

  edit_copy("{shape}: dissolve it", large, (edit copied) => _ = copied.dissolve_category(wide))
  edit_copy("{shape}: remove its branch", large, (edit copied) => _ = copied.remove_branch(wide))

  // The newest categories have little under them. If each of these edits went through the whole
  // catalog, they'd be well over the limit.
  edit_copy("{shape}: 4,000 edits of small categories", large, (edit copied) => {
    for name in reverse size - 4000..size {
      survivor = if name % 10 == 0 { wide } else { name - 4000 }
      match name % 4 {
        0 => copied.merge_category(name, survivor) catch :lies_between(_) {}
        1 => copied.rename_category(name, -name)
        2 => _ = copied.dissolve_category(name)
        else => _ = copied.remove_branch(name)
      }
    }
  })
}

// Times some edits of a copy of a catalog, and then checks the copy's answers. The aim is a second
// for 200,000 categories, and the limit leaves room for a slow machine.
fn edit_copy<E>(what: Str, large: Large, change: fn(edit Large) fails E) {
  var copied = copy large
  start = Clock.monotonic()
  timed(what, () => change(edit copied))
  if Clock.monotonic() - start > 20us * large.categories().size { panic("{what}: too slow") }

  names = copied.categories()
  if copied.size() != large.size()
      or copied.renumberings() != large.renumberings()
      or names.any(name => large.has_category(name) and copied.number(name) != large.number(name)) {
    panic("{what}: an entry was lost, or a number changed")
  }

  // The widest category's ancestors have the most to change, and its oldest child the most to keep.
  wide = large.categories().max_by(name => large.children(name).size) else panic("there's a root")
  for name in [large.parents(wide).first(), large.children(wide).min()] {
    if name is some(near) and copied.has_category(near) { check(copied, near) }
  }
}

fn one_or_two(edit rng: random.Rng, limit: Int) -> List<Int> {
  List.filled_by(if rng.below(10) == 0 { 2 } else { 1 }, _ => rng.below(limit))
}

fn check(large: Large, category: Int) {
  var under = Set.of([category]), done = 0
  while done < under.size {
    under.extend(large.children(under.key_at(done)))
    done += 1
  }

  inside = large.all_entries().filter(entry => {
    large.categories_of(entry.key) is some(names) and names.any(name => under.has(name))
  })

  is_right = large.categories().all(name => large.is_under(name, category) == under.has(name))
    and large.categories_under(category).sorted() == under.keys().sorted()
    and large.entries_under(category).sorted_by(entry => entry.key)
      == inside.sorted_by(entry => entry.key)
    and large.total(category) == inside.sum(entry => entry.amount)
  if not is_right { panic("the answers for category {category} are wrong") }
}

// Checks the mean number of ranges that a category has.
fn check_ranges(shape: Str, large: Large, most: F64) {
  counts = large.categories().map(name => large.ranges(name).size)
  mean = F64(counts.sum()) / F64(counts.size)
  Console.print(
    "{shape}: {mean.to_fixed(2)} ranges each, at most {counts.max() else 0}, "
      + "{large.renumberings()} renumberings"
  )
  if mean > most { panic("{shape}: the mean is over {most} ranges") }
}

fn timed<E>(what: Str, work: fn() fails E) fails E {
  start = Clock.monotonic()
  work()
  Console.print("{what}: {(Clock.monotonic() - start).ms()} ms")
}
