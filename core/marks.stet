// The rule that keeps a category's parents, and an entry's categories, in order when some go.
import ./numbering { Mark }

// Returns a list with the heirs in the place of each mark that's gone. Of a repeat, the earlier is
// kept.
pub fn replaced(marks: [Mark], gone: Set<Mark>, heirs: [Mark]) -> List<Mark> {
  claim is_replaced(result, marks, gone, heirs)

  var kept = Set<Mark>()
  for done, mark in marks {
    invariant is_replaced(kept.keys(), marks[..done], gone, heirs)

    if gone.has(mark) { kept.extend(heirs) } else { kept.add(mark) }
  }

  kept.into_list()
}

// This says which marks are in the new list, but not in what order.
pub spec fn is_replaced(after: [Mark], before: [Mark], gone: Set<Mark>, heirs: [Mark]) -> Bool {
  every mark: Mark {
    after.has(mark)
      == ((before.has(mark) and not gone.has(mark))
        or (heirs.has(mark) and any each in before { gone.has(each) }))
  }
}
