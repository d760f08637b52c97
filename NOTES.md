# Notes

## Open questions
None.

## Rules that must always hold
1. An entry is listed and counted once under a category, however many routes lead to it, and none
   that's beneath the category is left out.
2. After every edit, a category's ranges cover exactly itself and its descendants.
3. A link is refused if it would form a loop, and no other link between two categories is. The same
   goes for a path, whose links are judged together.
4. No category's number changes unless a gap has run out, whichever edit is made. So a link never
   renumbers, even where that would make the lists of ranges shorter.
5. A total is exact, however large the amounts are.
6. An edit that's refused changes nothing.
7. Reorganizing (a rename, a merge, a dissolve or the removal of a branch) never removes an entry from
   the map or changes its amount. Nor does it change a remaining category's number, or the count of
   renumberings.
8. After a merge, the survivor holds exactly the entries that were under either category, each once,
   and no remaining category has lost an entry.
9. Dissolving changes no remaining category's entries under it or its total, nor which remaining
   categories are under which.
10. Once a path has been added, each of its categories is directly under the one before it, and adding
    it again changes nothing.
11. Adding a path takes nothing away. Every category keeps its parents in their order, and every entry
    keeps its amount and its categories.
12. A rebuilt catalog never has more ranges in all than its original.
13. The order of a new category's parents is kept, and makes no difference to how many ranges there are.

## Other rules
- Entries and links can be removed. `remove_category` needs the category to be empty.
- An entry can have several categories, just as a category can have several parents.
- A link or a filing that's there already isn't an error, and isn't made twice. Nor is it an error to
  remove one that isn't there. Those calls return false.
- A link to a category's grandparent is kept as a link of its own, and outlasts the route through
  its parent.
- `put` on a key that's in use replaces all of the entry's categories.
- An entry with no categories stays in the map, and counts toward no total.
- `set_amount`, `file` and `unfile` fail for a key that isn't there. The calls that read an entry, and
  `remove`, return none or false.
- `rebuilt` returns a new catalog, with its own count of `renumberings`. It shortens the lists that late
  linking leaves, but needn't find the fewest ranges.
- The order of the links that `of` is given makes no difference to how many ranges there are. The order
  of its categories may.
- A category that's removed and added again is a new one, and may get another number.
- `categories_under` lists categories in the order of their numbers. `categories` and `children`
  promise no order, and nor does any list of entries.
- A renamed category keeps its number, links and entries, and its old name is free. Another
  category's name is refused as a duplicate. Its own name succeeds and changes nothing.
- In a merge, the survivor gains the other category's children, direct entries and parents. Its own
  parents come first, and a direct link between the two is dropped.
- A merge is refused if the two are the same category, or if a third lies between them. Then the
  refusal names one that does. An unknown category is reported before any other fault.
- A dissolved category's children and direct entries pass to all of its parents, even those that they
  already reach. If it has no parents, they just lose it.
- Removing a branch removes the category, and each descendant whose parents all go. Other categories
  and entries lose only their links to those.
- Dissolving and removing a branch return the keys of the entries that they leave with no category,
  but not of those that had none. Their lists have no repeats, and promise no order.
- In a category's parents and an entry's categories, a merge's survivor, or a dissolved category's
  parents in their order, take the place of the one that goes. Of a repeat, the earlier is kept. All
  else keeps its order, since callers treat the first as the main one.
- In a cross-linked catalog of 200,000 categories and 600,000 entries, reorganizing a category with
  20,000 children and 100,000 direct entries takes about a second at most. Reorganizing a small one
  doesn't go through the whole catalog, but removing a branch may visit all of its descendants, even
  those that stay.
- A path lists names from the top down. Adding it creates each name that isn't a category, and returns
  those in the path's order. An empty path does nothing.
- A path reuses a category wherever it is. That gains the name before it as its last parent, even if
  it reaches that one by another route, unless it has that parent already.
- A path's first name gains no parent. If it's new, it goes at the top.
- A tree that's loaded from its full paths, in any order, has one range for each category. For 200,000
  categories, about six deep, that takes a few seconds at most.
- Loading takes time about in step with the catalog, however many categories share a second parent.
  A tree of 500,000 with every other leaf on sale takes five seconds at most to add, in any order, to
  make from its links or to rebuild.
- A tree or a chain, with a copy in which each category is also under its original, has at most two
  ranges for a category if the copy is added afterward.
- In a tree of 200,000 with an entry or a category under every leaf, 4,000 merges, dissolves or branch
  removals of leaves take two seconds at most.
- Linking late, and unlinking in a very deep or dense catalog, may be slow.
