// The rule that keeps a category's parents, and an entry's categories, in order when some go.
import ./numbering { Mark }

// Searching a list this many times takes about as long as building it again through a Set.
const most_searches = 64

// Puts the heirs in the place of each mark that's gone, in a list that has no repeats. If that
// makes one, the earlier is kept.
pub fn replace_gone(edit marks: List<Mark>, gone: [Mark], heirs: [Mark]) {
  spec is_sound = (old marks).all_distinct(mark => mark)
  claim if is_sound {
    is_replaced(marks, old marks, gone, heirs) and marks.all_distinct(mark => mark)
  }

  claim if is_sound and (old marks).size > 0 and not gone.has((old marks)[0]) {
    marks.get(0) == (old marks)[0]
  }

  if gone.size + heirs.size > most_searches {
    marks = replaced(marks, gone, heirs)
    return
  }

  for mark in gone { replace_one(edit marks, mark, heirs) }
}

pub fn replace_one(edit marks: List<Mark>, gone: Mark, heirs: [Mark]) {
  spec is_sound = (old marks).all_distinct(mark => mark)
  claim if is_sound {
    marks.all_distinct(mark => mark) and every mark: Mark {
      marks.has(mark)
        == (((old marks).has(mark) and mark != gone) or (heirs.has(mark) and (old marks).has(gone)))
    }
  }

  claim if (old marks).size > 0 and (old marks)[0] != gone { marks.get(0) == (old marks)[0] }

  // The first heir that's needed is written over the mark, so that the rest needn't move.
  var at = marks.find(gone) else return
  for done, heir in heirs {
    invariant at <= marks.size and marks[..at].has(gone) == heirs[..done].has(gone)
    invariant if is_sound {
      marks.all_distinct(mark => mark)
        and every later in at + 1..marks.size { marks[later] != gone }
    }

    invariant every mark: Mark {
      mark == gone or marks.has(mark) == ((old marks).has(mark) or heirs[..done].has(mark))
    }

    if marks[..at].has(heir) { continue }
    if marks.get(at) == gone { marks[at] = heir } else { marks.insert(at, heir) }
    at += 1
    if marks[at..].find(heir) is some(offset) { marks.remove(at + offset) }
  }

  if marks.get(at) == gone { marks.remove(at) }
}

fn replaced(marks: [Mark], gone: [Mark], heirs: [Mark]) -> List<Mark> {
  claim result.all_distinct(mark => mark)
  claim if marks.size > 0 and not gone.has(marks[0]) { result.get(0) == marks[0] }
  claim is_replaced(result, marks, gone, heirs)

  going = Set.of(gone)
  var kept = Set<Mark>()
  for done, mark in marks {
    invariant is_replaced(kept.keys(), marks[..done], gone, heirs)
    invariant if done == 0 {
      kept.size == 0
    } else {
      gone.has(marks[0]) or kept.keys().get(0) == marks[0]
    }

    if going.has(mark) { kept.extend(heirs) } else { kept.add(mark) }
  }

  kept.into_list()
}

// This says which marks are in the new list, but not in what order.
pub spec fn is_replaced(after: [Mark], before: [Mark], gone: [Mark], heirs: [Mark]) -> Bool {
  every mark: Mark {
    after.has(mark)
      == ((before.has(mark) and not gone.has(mark))
        or (heirs.has(mark) and any each in before { gone.has(each) }))
  }
}
