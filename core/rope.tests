import random

// Returns how many forks lie above the deepest piece, after checking that each is even.
fn checked_depth(rope: Rope) -> Int {
  :fork(fork) = rope else {
    expect rope.size() <= longest_piece
    return 0
  }

  (left, right) = (fork.left.size(), fork.right.size())
  expect left <= 3 * right and right <= 3 * left
  1 + max(checked_depth(fork.left), checked_depth(fork.right))
}

test "a rope matches a plain list as it's spliced, and stays even" (seed: u64) {
  var rng = random.new(seed), rope = Rope.of([]), model = List<Mark>()
  for step in 0..20 {
    start = rng.below(model.size + 1)
    end = start + rng.below(min(model.size - start, 1 << rng.below(14)) + 1)
    others = List.filled_by(rng.below(1 << rng.below(13)), at => u32(step * 10_000 + at))
    rope.splice(start, end, others)
    model.replace_range(start, end, others)
    _ = checked_depth(rope)
    expect rope.size() == model.size and rope.list() == model
    if start < model.size { expect rope.get(start) == model[start] }
  }
}

test "a search finds each place, with any hint that includes it" {
  numbers = List.filled_by(5000, mark => 2 * mark)
  rope = Rope.of(List.filled_by(numbers.size, mark => u32(mark)))
  slack = each(0, 1, 700, 5000)
  for number in 0..=2 * numbers.size {
    below = (number + 1) / 2
    (low, high) = (max(below - slack, 0), min(below + slack, numbers.size))
    expect rope.search(low, high, numbers, number) == below
  }
}

test "marks that come and go at one end leave a shallow rope" {
  var rope = Rope.of([])
  is_at_front = each(false, true)
  for size in 0..50_000 {
    at = if is_at_front { 0 } else { size }
    rope.splice(at, at, [u32(size)])
  }

  expect checked_depth(rope) <= 16
  for _ in 0..49_900 { rope.splice(0, 1, []) }
  expect checked_depth(rope) == 0
}
