# Notes

## Open questions
None.

## Rules that must always hold
1. An entry is listed and counted once under a category, however many routes lead to it, and none
   that's beneath the category is left out.
2. After every edit, a category's ranges cover exactly itself and its descendants.
3. A link is refused if it would form a loop, and no other link between two categories is.
4. No category's number changes unless a gap has run out. So a link never renumbers, even where that
   would make the lists of ranges shorter.
5. A total is exact, however large the amounts are.
6. An edit that's refused changes nothing.

## Other rules
- Entries, links and empty categories can be removed.
- An entry can have several categories, just as a category can have several parents.
- A link or a filing that's there already isn't an error, and isn't made twice. Nor is it an error to
  remove one that isn't there. Those calls return false.
- A link to a category's grandparent is kept as a link of its own, and outlasts the route through
  its parent.
- `put` on a key that's in use replaces all of the entry's categories.
- An entry with no categories stays in the map, and counts toward no total.
- `set_amount`, `file` and `unfile` fail for a key that isn't there. The calls that read an entry, and
  `remove`, return none or false.
- `categories_under` lists categories in the order of their numbers. `categories` and `children`
  promise no order, and nor does any list of entries.
