# Notes

## Open questions
- **Should a link be allowed to renumber?** The spec asks for short lists of ranges, and also that
  renumbering happens only when a gap runs out. The two pull apart when a category gets its first
  parent after it was added, or is moved. The second rule wins here: the category keeps its number,
  and its new ancestors get another range. Answers stay exact, but many such edits make long lists.
- **Can things be removed?** The spec only speaks of adding, but also of "every edit". Here entries,
  links and empty categories can be removed.
- **Can an entry have several categories itself?** The tomato could be a category or an entry, so
  both can have several parents.

## Rules that must always hold
1. An entry is listed and counted once under a category, however many routes lead to it, and none
   that's beneath the category is left out.
2. After every edit, a category's ranges cover exactly itself and its descendants.
3. A link is refused if it would form a loop, and no other link between two categories is.
4. No category's number changes unless a gap has run out.
5. A total is exact, however large the amounts are.
6. An edit that's refused changes nothing.

## Other rules
- A link or a filing that's there already isn't an error, and isn't made twice. Nor is it an error to
  remove one that isn't there. Those calls return false.
- A link to a category's grandparent is kept as a link of its own, and outlasts the route through
  its parent.
- `put` on a key that's in use replaces all of the entry's categories.
- An entry with no categories stays in the map, and counts toward no total.
- `set_amount`, `file` and `unfile` fail for a key that isn't there. The calls that read an entry, and
  `remove`, return none or false.
- Categories are listed in the order of their numbers. Entries are in no promised order.
