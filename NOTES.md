# Notes

## Open questions
1. Does linking a large catalog after its categories were added have to be fast? The time grows faster
   than the catalog, to a minute for 500,000 categories. For now the README sends callers to `of`. The
   alternative is to keep each category's ranges in a tree and not a list, which would slow lookups.
2. Does an unlink have to be fast in a catalog that's very deep or densely linked? It costs the
   ancestors that lose something times the cross links beneath the child. That's 10 s in the middle of
   a chain of 100,000 where one category in ten has a second parent. The alternative is to work out
   each ancestor's ranges from those below it, which needs a new proof of `unlink`.
3. Should `rebuilt` carry on the count of `renumberings`? For now it doesn't, so after
   `stock = stock.rebuilt()` the numbers can differ while the count is the same. A caller that stores
   numbers, and watches only that count, would miss the change.

## Rules that must always hold
1. An entry is listed and counted once under a category, however many routes lead to it, and none
   that's beneath the category is left out.
2. After every edit, a category's ranges cover exactly itself and its descendants.
3. A link is refused if it would form a loop, and no other link between two categories is.
4. No category's number changes unless a gap has run out. So a link never renumbers, even where that
   would make the lists of ranges shorter.
5. A total is exact, however large the amounts are.
6. An edit that's refused changes nothing.

## Other rules
- Entries, links and empty categories can be removed.
- An entry can have several categories, just as a category can have several parents.
- A link or a filing that's there already isn't an error, and isn't made twice. Nor is it an error to
  remove one that isn't there. Those calls return false.
- A link to a category's grandparent is kept as a link of its own, and outlasts the route through
  its parent.
- `put` on a key that's in use replaces all of the entry's categories.
- An entry with no categories stays in the map, and counts toward no total.
- `set_amount`, `file` and `unfile` fail for a key that isn't there. The calls that read an entry, and
  `remove`, return none or false.
- `rebuilt` returns a new catalog, with its own numbers and its own count of `renumberings`.
- A category that's removed and added again is a new one, and may get another number.
- `categories_under` lists categories in the order of their numbers. `categories` and `children`
  promise no order, and nor does any list of entries.
