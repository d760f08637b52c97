// The rule that keeps a category's parents, and an entry's categories, in order when some go.
import ./numbering { Mark }

// Returns a list with the heirs in the place of each mark that's gone. Of a repeat, the earlier is
// kept.
pub fn replaced(marks: [Mark], gone: Set<Mark>, heirs: [Mark]) -> List<Mark> {
  var kept = Set<Mark>()
  for mark in marks {
    if gone.has(mark) { kept.extend(heirs) } else { kept.add(mark) }
  }

  kept.into_list()
}
