import random

fn after_replacing(marks: [Mark], gone: [Mark], heirs: [Mark]) -> List<Mark> {
  var changed = copy marks
  replace_gone(edit changed, gone, heirs)
  changed
}

test "heirs take the place of a mark that's gone, and the earlier of a repeat is kept" {
  expect after_replacing([2, 5, 3], [5], [7, 6]) == [2, 7, 6, 3]
  expect after_replacing([2, 5, 4, 3], [5], [3, 2]) == [2, 3, 4]
  expect after_replacing([2, 5, 3], [5], []) == [2, 3]
}

test "changing a list in place gives the same order as building it again" (seed: u64) {
  var rng = random.new(seed), pool = List.filled_by(30, mark => u32(mark))
  rng.shuffle(edit pool)
  split = rng.below(4)
  (gone, heirs) = (pool[..split], pool[split..split + rng.below(6)])
  var marks = pool.filter(_ => rng.below(3) > 0)
  rng.shuffle(edit marks)
  expect after_replacing(marks, gone, heirs) == replaced(marks, gone, heirs)
}
