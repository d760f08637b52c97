// What an edit must never do. These ask the catalog itself, in case the model shares a mistake.
import random
import ./harness { pairs, random_path, tangle, tangle_size }

test "a merge's survivor holds just what either category did, and no other loses an entry" (
  seed: u64,
) {
  var rng = random.new(seed)
  (before, _) = tangle(edit rng, 62)
  name = rng.below(tangle_size)
  for survivor in before.categories().filter(each => each != name) {
    var after = copy before
    after.merge_category(name, survivor) catch :lies_between(_) { continue }
    expect pairs(after.all_entries()) == pairs(before.all_entries())

    var either = pairs(before.entries_under(name) + before.entries_under(survivor))
    either.dedup()
    expect pairs(after.entries_under(survivor)) == either
    for other in after.categories() {
      expect before.entries_under(other).all(entry => after.is_entry_under(entry.key, other))
    }
  }
}

test "dissolving changes nothing that's under a remaining category" (seed: u64) {
  var rng = random.new(seed)
  (before, _) = tangle(edit rng, 62)
  for name in before.categories() {
    var after = copy before
    after.dissolve_category(name)
    expect pairs(after.all_entries()) == pairs(before.all_entries())
    for other in after.categories() {
      expect pairs(after.entries_under(other)) == pairs(before.entries_under(other))
      expect after.total(other) == before.total(other)
      expect after.categories_under(other)
        == before.categories_under(other).filter(each => each != name)
    }
  }
}

test "a path that's added is all there, and has taken nothing away" (seed: u64) {
  var rng = random.new(seed)
  (before, _) = tangle(edit rng, each(6, 62))
  for _ in 0..20 {
    path = random_path(edit rng)
    var after = copy before
    _ = after.add_path(path) catch :would_loop(_, _) { continue }
    for at in 1..path.size { expect after.parents(path[at]).has(path[at - 1]) }
    for name in before.categories() {
      expect after.parents(name).first_items(before.parents(name).size) == before.parents(name)
    }

    expect pairs(after.all_entries()) == pairs(before.all_entries())
    for key in 0..tangle_size { expect after.categories_of(key) == before.categories_of(key) }

    var again = copy after
    expect again.add_path(path).is_empty() and again == after
  }
}
