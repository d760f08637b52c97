// Renames, merges, dissolves and removes categories in large catalogs. It fails if that's slow, or
// if an answer is wrong. An argument sets the size of the catalogs that have a wide category.
import random
import ./checks { check, check_by_search, timed }
import ./shapes { Large, added_from, one_or_two, sale, shop, tree, tree_on_sale }

// A category that's under every leaf, and the key of an entry that's filed in every leaf.
const gifts = -4
const wrap = 0

fn main() {
  size = Env.args().first()?.to_int() else 200_000
  for shape in Wide.all { wide_category(shape, size) }

  for is_shuffled in [false, true] { leaves_on_sale(is_shuffled) }
  gift_wrap()
  for kind in SmallEdit.all { small_edits(kind) }
}

// Times some edits of a copy of a catalog, and checks that they lose no entry and change no number.
fn edited_copy<E>(
  what: Str,
  limit: Duration,
  large: Large,
  change: fn(edit Large) fails E,
) -> Large {
  var copied = copy large
  timed(what, limit, () => change(edit copied))

  kept = copied.categories().filter(name => large.has_category(name))
  check(what, copied.size() == large.size() and copied.renumberings() == large.renumberings())
  check(what, kept.all(name => copied.number(name) == large.number(name)))
  copied
}

// How a wide category got its children. Those that were moved to it have numbers all over the
// catalog. If it's the root, its branch is the whole catalog.
type Wide = added | moved | root

// Parents are drawn at random, but one category has a tenth of the others as children, and a sixth
// of the entries.
fn with_wide_category(shape: Wide, size: Int, wide: Int) -> Large {
  var rng = random.new(2), large = Large.new()
  large.add_category(0)
  for name in 1..size {
    var parents = one_or_two(edit rng, name)
    is_child = name > wide and name % 10 == 0
    if is_child and shape != :moved { parents[0] = wide }
    large.add_category(name, parents)
    if is_child and shape == :moved and large.link(name, wide) { large.unlink(name, parents[0]) }
  }

  for key in 0..3 * size {
    var categories = one_or_two(edit rng, size)
    if key % 6 == 0 { categories[0] = wide }
    large.put(key, rng.below(1000), categories)
  }

  large
}

type WideEdit =
  | rename
  | merge_into_child
  | merge_into_stranger
  | dissolve
  | remove_branch
  | small_ones

fn wide_category(shape: Wide, size: Int) {
  wide = if shape == :root { 0 } else { size / 200 }
  large = with_wide_category(shape, size, wide)
  child = large.children(wide).first_where(name => large.parents(name).size == 1)
    else panic("a child has one parent")

  for kind in WideEdit.all {
    if shape == :root and kind == :merge_into_stranger { continue }

    // The aim is a second for 200,000 categories, and the limit leaves room for a slow machine.
    what = "{shape}: {kind}"
    edited = edited_copy(what, 20us * size, large, (edit copied) => match kind {
      :rename => copied.rename_category(wide, -1)
      :merge_into_child => copied.merge_category(wide, child)
      :merge_into_stranger => copied.merge_category(wide, wide + 1)
      :dissolve => _ = copied.dissolve_category(wide)
      :remove_branch => _ = copied.remove_branch(wide)
      :small_ones => edit_newest(edit copied, size, wide)
    })

    // The wide category's ancestors have the most to change, and its oldest child the most to keep.
    for name in [large.parents(wide).first(), large.children(wide).min()] {
      if name is some(near) and edited.has_category(near) { check_by_search(what, edited, near) }
    }
  }
}

// The newest categories have little under them. If each of these 4,000 edits went through the whole
// catalog, they'd be well over the limit.
fn edit_newest(edit large: Large, size: Int, wide: Int) {
  for name in reverse size - 4000..size {
    survivor = if name % 10 == 0 { wide } else { name - 4000 }
    match name % 4 {
      0 => large.merge_category(name, survivor) catch :lies_between(_) {}
      1 => large.rename_category(name, -name)
      2 => _ = large.dissolve_category(name)
      else => _ = large.remove_branch(name)
    }
  }
}

// Each of these edits takes one range out of three long lists.
fn leaves_on_sale(is_shuffled: Bool) {
  var large = added_from(tree_on_sale(is_shuffled))
  for leaf in 62_500..500_000 { large.put(leaf, 1, [leaf]) }

  what = if is_shuffled { "on sale, shuffled" } else { "on sale" }
  edited = edited_copy("{what}: 8,000 small edits", 2s, large, (edit copied) => {
    for leaf in 100_000..116_000 by 8 {
      copied.unlink(leaf, sale)
      copied.merge_category(leaf + 2, leaf + 3)
      copied.dissolve_category(leaf + 4)
      copied.remove_branch(leaf + 6)
    }
  })

  check(what, edited.total(0) == 435_500 and edited.total(shop) == 216_750)
}

// A tree of 200,000, with wrap in every leaf.
fn wrapped_tree() -> Large {
  var large = added_from(tree(200_000))
  large.put(wrap, 5, List.filled_by(175_000, at => 25_000 + at))
  large
}

fn with_gifts(take large: Large) -> Large {
  var gifted = large
  gifted.add_category(gifts, List.filled_by(175_000, at => 25_000 + at))
  gifted
}

fn gift_wrap() {
  large = wrapped_tree()
  leaves = List.filled_by(4000, at => 25_000 + 2 * at)
  merged = edited_copy("gift wrap: merge", 2s, large, (edit copied) => {
    for leaf in leaves { copied.merge_category(leaf, leaf + 1) }
  })

  remaining = merged.categories_of(wrap) else panic("wrap is in the map")
  check("merge", remaining.size == 171_000 and remaining[..3] == [25_001, 25_003, 25_005])

  pruned = edited_copy("gift wrap: remove", 2s, large, (edit copied) => {
    for leaf in leaves { copied.remove_branch(leaf) }
  })

  check("remove", pruned.categories_of(wrap) == remaining)

  dissolved = edited_copy("gift wrap: dissolve", 2s, large, (edit copied) => {
    for leaf in leaves { copied.dissolve_category(leaf) }
  })

  passed_on = dissolved.categories_of(wrap) else panic("wrap is in the map")
  check("dissolve", passed_on.size == 172_001)
  check("dissolve", passed_on[..5] == [3124, 25_001, 3125, 25_003, 25_005])

  gifted = edited_copy("gift wrap: merge, with gifts", 2s, with_gifts(large), (edit copied) => {
    for leaf in leaves { copied.merge_category(leaf, leaf + 1) }
  })

  check("merge, with gifts", gifted.parents(gifts) == remaining)
  for edited in [merged, pruned, dissolved, gifted] {
    check("gift wrap", edited.total(0) == 5 and edited.count(0) == 1)
  }
}

type SmallEdit =
  | merge_leaves
  | merge_into_parent
  | merge_into_gifts
  | merge_stranger_into_gifts
  | dissolve_leaf
  | dissolve_parent
  | remove_leaf
  | remove_parent

// Any small edit is quick, wherever its categories come in the long lists of wrap and gifts. Those
// lists keep the same order as each other, though they're kept by different code.
fn small_edits(kind: SmallEdit) {
  var rng = random.new(u64(Int(kind))), large = with_gifts(wrapped_tree())

  // Each of these has eight leaves. None is used twice, so each is still there when its turn comes.
  var parents = List.filled_by(20_000, at => 4700 + at)
  rng.shuffle(edit parents)

  // Each category that goes costs a search of both lists, which is slow in a script's build.
  // Removing a parent takes away nine, and a stranger is in neither list.
  count = match kind {
    :remove_parent => 50
    :merge_stranger_into_gifts => 2000
    else => 500
  }

  timed("small edits: {kind}", 2s, () => {
    for at, parent in parents[..count] {
      leaf = 8 * parent + 1 + rng.below(8)
      match kind {
        :merge_leaves => large.merge_category(leaf, 8 * parents[count + at] + 1)
        :merge_into_parent => large.merge_category(leaf, parent)
        :merge_into_gifts => large.merge_category(leaf, gifts)
        :merge_stranger_into_gifts => {
          large.add_category(sale)
          large.merge_category(sale, gifts)
        }
        :dissolve_leaf => _ = large.dissolve_category(leaf)
        :dissolve_parent => _ = large.dissolve_category(parent)
        :remove_leaf => _ = large.remove_branch(leaf)
        :remove_parent => _ = large.remove_branch(parent)
      }
    }
  })

  check("{kind}", large.total(0) == 5 and large.is_under(gifts, 0))
  check("{kind}", kind == :merge_into_gifts or large.categories_of(wrap) == large.parents(gifts))
}
