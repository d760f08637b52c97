# Reviews

## 2027-01-09, at 480cf4f
One bug, which is about time. No wrong answer, lost data or panic was seen.

### Bug: loading takes quadratic time when many categories share a second parent
**Input.** A tree with eight children to a category, where every other leaf is also on sale. Each
category gets its parents as it's added, as README.md advises, and nothing is linked late.

```stet
var catalog = Catalog<Int, Int>.new()
catalog.add_path([-3, -2, -1])  // shop > offers > sale
catalog.add_category(0)
for name in 1..size {
  var parents: List<Int> = [(name - 1) / 8]
  if name >= size / 8 and name % 2 == 0 { parents.push(-1) }
  catalog.add_category(name, parents)
}
```

**The right answer** is a few seconds for a million categories. This catalog is shallow, and has 2.3
ranges for each category. README.md's table gives 5 µs an `add_category` for a million categories with
2.4 ranges each, and the same tree without the sale links loads in 0.4 s. A second way to classify
things, such as by offer or region, is what several parents are for. The owner has accepted slow late
links and unlinks, but this has neither, and README.md's slow example of adding has 60 ranges each.

**What it did,** in an optimized build. `of` was given the same categories and links.

| `size` | The loop above | `of` | `rebuilt` |
|-:|-:|-:|-:|
| 200,000 | 4 s | 4 s | 4 s |
| 500,000 | 36 s | 38 s | 39 s |
| 1,000,000 | 174 s | 162 s | not run |

It's milder with fewer on sale: a million take 4 s if a random tenth of the leaves are.

### For the owner to decide
These follow the ticket or NOTES.md, but could hurt someone who imports a supplier's paths.
- A blank name is a category like any other. After food > "" > fruit and toys > "" > cars, cars is under
  food, with no refusal. The only hint is that the first call returns "" as a new name.
- In the same way, after men > shoes > boots and women > shoes > heels, heels is under men.
- books > books > poetry is refused whole, so poetry isn't added. That's the open question in NOTES.md.
- Of a > b > c and a > c > b, whichever comes second is refused, so the order of rows decides which stays.

### What was tried
All of it was from a separate program that added the package with `stet add`.
- README.md's example, and a release with records as names and keys, and the largest and smallest amounts.
- 900,000 random edits, in 600 runs, against a newly written model. The catalogs were bushy, or deep
  enough to renumber (16,000 times in all). Links, their order, listings, totals, returned lists, which
  edits were refused and numbers all agreed, also after `rebuilt`.
- Shuffled paths with a second row for one category in ten: 0.9 s for 200,000, and 7 s for a million.
- Merging, dissolving and removing a category with 20,000 scattered children and 100,000 entries, under
  up to 126 ancestors. The slowest took 0.9 s. The slowest of 20,000 edits of random later categories took 6 ms.
- A category with 20,000 parents, a million names that differ only in their high bits, and a million
  rounds of adding one category and removing or merging another. None took minutes or panicked.
- The slow cases that README.md names are about as it says. One path through 40,000 unrelated categories
  takes 22 s. Removing a branch takes 3 s in a dense or very deep catalog of 100,000.
