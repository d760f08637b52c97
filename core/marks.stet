// The rule that keeps a category's parents, and an entry's categories, in order when some go.
import ./numbering { Mark }

// Searching a list this many times takes about as long as building it again through a Set.
const most_searches = 64

// Puts the heirs in the place of each mark that's gone. Of a repeat, the earlier is kept.
pub fn replace_gone(edit marks: List<Mark>, gone: [Mark], heirs: [Mark]) {
  claim is_replaced(marks, old marks, gone, heirs)
  claim if (old marks).all_distinct(mark => mark) { marks.all_distinct(mark => mark) }
  claim if (old marks).size > 0 and not gone.has((old marks)[0]) { marks.get(0) == (old marks)[0] }

  if gone.size + heirs.size > most_searches {
    marks = replaced(marks, gone, heirs)
    return
  }

  for mark in gone { replace_one(edit marks, mark, heirs) }
}

pub fn replace_one(edit marks: List<Mark>, gone: Mark, heirs: [Mark]) {
  claim every mark: Mark {
    marks.has(mark)
      == (((old marks).has(mark) and mark != gone) or (heirs.has(mark) and (old marks).has(gone)))
  }

  claim if (old marks).all_distinct(mark => mark) { marks.all_distinct(mark => mark) }
  claim if (old marks).size > 0 and (old marks)[0] != gone { marks.get(0) == (old marks)[0] }

  var at = marks.find(gone) else return
  for done, heir in heirs {
    invariant at <= marks.size and marks[..at].has(gone) == heirs[..done].has(gone)
    invariant if (old marks).all_distinct(mark => mark) { marks.all_distinct(mark => mark) }
    invariant every mark: Mark {
      mark == gone or marks.has(mark) == ((old marks).has(mark) or heirs[..done].has(mark))
    }

    if marks[..at].has(heir) { continue }
    if marks.get(at) == gone { marks[at] = heir } else { marks.insert(at, heir) }
    at += 1
    remove_from(edit marks, at, heir)
  }

  remove_from(edit marks, at, gone)
}

// Removes a mark wherever it comes from `start` on. This is several times as fast as `retain`.
fn remove_from(edit marks: List<Mark>, start: Size, gone: Mark) {
  require start <= marks.size
  claim marks == (old marks)[..start] + (old marks)[start..].filter(mark => mark != gone)

  var at = start
  while marks[at..].find(gone) is some(offset) {
    invariant marks[..at] + marks[at..].filter(mark => mark != gone)
      == (old marks)[..start] + (old marks)[start..].filter(mark => mark != gone)

    prove marks[at..] == marks[at..at + offset] + [gone] + marks[at + offset + 1..]
    prove marks[at..at + offset].filter(mark => mark != gone) == marks[at..at + offset]
    at += offset
    marks.remove(at)
  }
}

fn replaced(marks: [Mark], gone: [Mark], heirs: [Mark]) -> List<Mark> {
  claim result.all_distinct(mark => mark)
  claim if marks.size > 0 and not gone.has(marks[0]) { result.get(0) == marks[0] }
  claim is_replaced(result, marks, gone, heirs)

  going = Set.of(gone)
  var kept = Set<Mark>()
  for done, mark in marks {
    invariant is_replaced(kept.keys(), marks[..done], gone, heirs)
    invariant if done == 0 {
      kept.size == 0
    } else {
      gone.has(marks[0]) or kept.keys().get(0) == marks[0]
    }

    if going.has(mark) { kept.extend(heirs) } else { kept.add(mark) }
  }

  kept.into_list()
}

// This says which marks are in the new list, but not in what order.
pub spec fn is_replaced(after: [Mark], before: [Mark], gone: [Mark], heirs: [Mark]) -> Bool {
  every mark: Mark {
    after.has(mark)
      == ((before.has(mark) and not gone.has(mark))
        or (heirs.has(mark) and any each in before { gone.has(each) }))
  }
}
