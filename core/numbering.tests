import random

fn Numbering.in_order(self) -> List<Mark> {
  var marks: List<Mark> = [bottom]
  while marks[marks.size - 1] != top { marks.push(@next(marks[marks.size - 1])) }
  marks
}

fn Numbering.rises(self) -> Bool { @in_order()[1..].all(mark => @gap(mark) >= 0) }

type Step = insert(u8) | insert_nested(u8) | remove(u8)
type Steps = List<Step> where it.size <= 40

test "marks keep their order, and are renumbered only when a gap has run out" (steps: Steps) {
  var numbering = Numbering.new(each(11, 18, 62)), model: List<Mark> = [bottom, top]
  for step in steps {
    (pick, times) = match step {
      :insert(pick) => (pick, 1)
      :insert_nested(pick) => (pick, 20)
      :remove(pick) => (pick, 0)
    }

    at = 1 + Int(pick) % (model.size - 1)
    if step is :remove(_) and model[at] != top { numbering.remove(model.remove(at)) }
    for _ in 0..times {
      earlier = copy numbering
      had_room = earlier.numbers[model[at]] - earlier.numbers[model[at - 1]] > 1
      mark = numbering.insert_before(model[at], 2)
      expect numbering.renumberings == earlier.renumberings + Int(not had_room)
      if had_room {
        expect model.all(other => numbering.numbers[other] == earlier.numbers[other])
      }

      model.insert(at, mark)
    }

    expect numbering.in_order() == model and numbering.rises()
  }
}

test "even when each mark goes in the newest gap, few inserts renumber, and they renumber few" {
  var numbering = Numbering.new(), newest = top, changed = 0
  for _ in 0..2000 {
    earlier = if numbering.gap(newest) == 0 { copy numbering.numbers } else { List<Int>() }
    newest = numbering.insert_before(newest, 2)
    for mark, number in earlier { changed += Int(numbering.numbers[mark] != number) }
  }

  expect numbering.rises()
  expect 0 < numbering.renumberings < 2000 / 10
  expect changed < 2000 * 20
}

// Most of these marks go in the tightest gap that there is, which is the quickest to run out.
test "however gaps are chosen and shared, at most one insert in eight renumbers" (seed: u64) {
  var rng = random.new(seed), numbering = Numbering.new(each(32, 62)), marks: List<Mark> = [top]
  most_shares = 2 << rng.below(32)
  for _ in 0..300 {
    next = if rng.below(20) == 0 {
      rng.choice(marks)
    } else {
      marks.min_by(mark => numbering.gap(mark))
    }

    shares = 2 + rng.below(most_shares - 1)
    marks.push(numbering.insert_before(next else panic("there's always a top"), shares))
  }

  expect numbering.renumberings <= 300 / 8
}

test "the widest window has room for every mark" {
  expect crowding_growth.powi(62 - 12) > F64(1 << 32)
}
