// Each edit of a catalog as a value, so that tests can draw edits at random.
import random
import ../catalog { Catalog, Problem }

pub type Edit =
  | add_category(Int, List<Int>)
  | add_path(List<Int>)
  | link(Int, Int)
  | unlink(Int, Int)
  | remove_category(Int)
  | rename_category(Int, Int)
  | merge_category(Int, Int)
  | dissolve_category(Int)
  | remove_branch(Int)
  | put(Int, Int, List<Int>)
  | remove(Int)
  | set_amount(Int, Int)
  | file(Int, Int)
  | unfile(Int, Int)

pub type Outcome =
  | done
  | answered(Bool)
  | had(Int?)
  | created(List<Int>)
  | unfiled(List<Int>)
  | removed(List<Int>, List<Int>)
  | refused(Problem<Int>)

// Names come from a small pool, so that edits often collide, and some name what isn't there.
pub fn random_edit(edit rng: random.Rng, pool: Int) -> Edit {
  (a, b) = (rng.below(pool), rng.below(pool))
  names = List.filled_by(rng.below(4), _ => rng.below(pool))
  amount = [Int.min_value(), -1, 0, 1, rng.below(1000), Int.max_value()][rng.below(6)]
  match rng.below(29) {
    0 | 1 => :link(a, b)
    2 | 3 => :put(a, amount, names)
    4 => :remove(a)
    5 => :set_amount(a, amount)
    6 => :file(a, b)
    7 | 8 => :unfile(a, b)
    9..=12 => :unlink(a, b)
    13..=15 => :remove_category(a)
    16 => :rename_category(a, b)
    17 => :dissolve_category(a)
    18 => :merge_category(a, b)
    19 => :remove_branch(a)
    20 | 21 => :add_path(names)
    else => :add_category(a, names)
  }
}

pub fn apply(edit catalog: Catalog<Int, Int>, change: Edit) -> Outcome {
  match change {
    :add_category(name, parents) => catalog.add_category(name, parents)
    :add_path(path) => return :created(catalog.add_path(path))
    :link(child, parent) => return :answered(catalog.link(child, parent))
    :remove_category(name) => catalog.remove_category(name)
    :rename_category(name, new_name) => catalog.rename_category(name, new_name)
    :merge_category(name, survivor) => catalog.merge_category(name, survivor)
    :dissolve_category(name) => return :unfiled(catalog.dissolve_category(name).sorted())
    :remove_branch(name) => {
      removal = catalog.remove_branch(name)
      return :removed(removal.categories.sorted(), removal.unfiled.sorted())
    }
    :unlink(child, parent) => return :answered(catalog.unlink(child, parent))
    :put(key, amount, categories) => catalog.put(key, amount, categories)
    :remove(key) => return :had(catalog.remove(key))
    :set_amount(key, amount) => return :had(catalog.set_amount(key, amount))
    :file(key, category) => return :answered(catalog.file(key, category))
    :unfile(key, category) => return :answered(catalog.unfile(key, category))
  }

  :done
}
