// What's proved of every catalog, beyond the claims on its type and on each call.
part of catalog

// No catalog has a loop, however it was made.
pub proof fn never_has_a_loop<Name: Key + Copy + Owned, K: Key + Copy + Owned>(
  catalog: Catalog<Name, K>,
  child: Name,
  parent: Name,
) {
  claim if catalog.has_link(child, parent) { not catalog.reaches(parent, child) }

  has_no_loop(catalog.hierarchy)
}

// The order of a new category's parents makes no difference to how many ranges any category has.
// `add_category` claims that it leaves a catalog like these two.
pub proof fn ranges_ignore_order_of_parents<Name: Key + Copy + Owned, K: Key + Copy + Owned>(
  earlier: Catalog<Name, K>,
  one: Catalog<Name, K>,
  other: Catalog<Name, K>,
  name: Name,
  parents: [Name],
  reordered: [Name],
) {
  require earlier.has_all(parents), every each: Name { parents.has(each) == reordered.has(each) }
  require one.has_added(earlier, name, parents), other.has_added(earlier, name, reordered)
  claim every category: Name {
    one.range_count_of(category) == other.range_count_of(category)
  }

  (marks, reordered_marks) = (earlier.marks_for(parents), earlier.marks_for(reordered))
  prove every mark: Mark { marks.has(mark) == reordered_marks.has(mark) } by {
    prove marks.has(mark)
      == any each: Name { parents.has(each) and earlier.marks.get(each) == mark }
    prove reordered_marks.has(mark)
      == any each: Name { reordered.has(each) and earlier.marks.get(each) == mark }
  }

  order_of_parents_is_ignored(
    earlier.hierarchy,
    one.hierarchy,
    other.hierarchy,
    one.marks[name],
    marks,
    reordered_marks,
  )
}
