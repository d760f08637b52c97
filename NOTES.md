# Notes

## Open questions
None.

## Rules that must always hold
1. An entry is listed and counted once under a category, however many routes lead to it, and none
   that's beneath the category is left out. A total is exact, however large the amounts are.
2. After every edit, a category's ranges cover exactly itself and its descendants.
3. A link is refused if it would form a loop, and no other link between two categories is. The same
   goes for a path, whose links are judged together.
4. A category's number, or the count of renumberings, changes only when a new category finds that its
   gap has run out. So no link or reorganization renumbers, even where that would save ranges.
5. An edit that's refused changes nothing.
6. No edit of the categories removes an entry from the map or changes its amount.
7. After a merge, the survivor holds exactly the entries that were under either category, and no
   remaining category has lost an entry.
8. Dissolving changes no remaining category's entries under it or its total, nor which remaining
   categories are under which.
9. Once a path has been added, each of its categories is directly under the one before it, and adding
   it again changes nothing. It takes nothing away: every category keeps its parents in their order,
   and every entry keeps its categories.
10. A rebuilt catalog never has more ranges in all than its original.
11. The order of a new category's parents is kept, and makes no difference to how many ranges there are.

## Other rules
These are the ones that neither SPEC.md nor README.md gives.

- It isn't an error to make a link or a filing that's there already, or to remove one that isn't.
  Those calls change nothing, and return false.
- A link or a filing is kept in its own right, even if another route leads to the same category, and it
  outlasts that route. The same goes for those that a path or a dissolve makes.
- `put` on a key that's in use replaces all of the entry's categories.
- An entry with no categories stays in the map, and counts toward no total. Dissolving and removing a
  branch don't return the key of one that had none before.
- For a key that isn't there, `remove` and the calls that read an entry return none or false.
- A call with several faults reports the first unknown category that it was given, except that
  `add_category` and `of` report a duplicate before that.
- Renaming a category to another's name is refused as a duplicate. Renaming it to its own name, or
  adding an empty path, succeeds and changes nothing.
- A category that's removed and added again is a new one, and may get another number.
- `parents` and `categories_of` keep their order through every edit, since callers treat the first as the
  main one. `categories`, `children`, lists of entries and the lists that a removal returns promise none.
- A rebuilt catalog has its own count of `renumberings`.
- The order of the links that `of` is given makes no difference to how many ranges there are. The order
  of its categories may.
- A tree or a chain, with a copy in which each category is also under its original, has at most two
  ranges for a category if the copy is added afterward.
- Loading takes time about in step with the catalog, however many categories share a second parent.
  A tree of 500,000 with every other leaf on sale takes five seconds at most to add, in any order, to
  make from its links or to rebuild. A tree of 200,000 takes a few seconds at most to load from its paths.
- Reorganizing a small category doesn't go through the whole catalog. In a tree of 200,000 with an entry
  or a category under every leaf, 4,000 merges, dissolves or branch removals of leaves take two seconds
  at most.
- In a cross-linked catalog of 200,000 categories and 600,000 entries, reorganizing a category with
  20,000 children and 100,000 direct entries takes about a second at most.
