# Reviews

## 2027-01-09, at 480cf4f
One bug, which is about time. No wrong answer, lost data or panic was seen.

### Bug: loading takes quadratic time when many categories share a second parent
**Input.** A tree with eight children to a category, where every other leaf is also on sale. Each
category gets its parents as it's added, as README.md advises, and nothing is linked late.

```stet
var catalog = Catalog<Int, Int>.new()
catalog.add_path([-3, -2, -1])  // shop > offers > sale
catalog.add_category(0)
for name in 1..size {
  var parents: List<Int> = [(name - 1) / 8]
  if name >= size / 8 and name % 2 == 0 { parents.push(-1) }
  catalog.add_category(name, parents)
}
```

**The right answer** is a few seconds for a million categories. This catalog is shallow, and has 2.3
ranges for each category. README.md's table gives 5 µs an `add_category` for a million categories with
2.4 ranges each, and the same tree without the sale links loads in 0.4 s. A second way to classify
things, such as by offer or region, is what several parents are for. The owner has accepted slow late
links and unlinks, but this has neither, and README.md's slow example of adding has 60 ranges each.

**What it did,** in an optimized build. `of` was given the same categories and links.

| `size` | The loop above | `of` | `rebuilt` |
|-:|-:|-:|-:|
| 200,000 | 4 s | 4 s | 4 s |
| 500,000 | 36 s | 38 s | 39 s |
| 1,000,000 | 174 s | 162 s | not run |

It's milder with fewer on sale: a million take 4 s if a random tenth of the leaves are.

### For the owner to decide
These follow the ticket or NOTES.md, but could hurt someone who imports a supplier's paths.
- A blank name is a category like any other. After food > "" > fruit and toys > "" > cars, cars is under
  food, with no refusal. The only hint is that the first call returns "" as a new name.
- In the same way, after men > shoes > boots and women > shoes > heels, heels is under men.
- books > books > poetry is refused whole, so poetry isn't added. That's the open question in NOTES.md.
- Of a > b > c and a > c > b, whichever comes second is refused, so the order of rows decides which stays.

### What was tried
All of it was from a separate program that added the package with `stet add`.
- README.md's example, and a release with records as names and keys, and the largest and smallest amounts.
- 900,000 random edits, in 600 runs, against a newly written model. The catalogs were bushy, or deep
  enough to renumber (16,000 times in all). Links, their order, listings, totals, returned lists, which
  edits were refused and numbers all agreed, also after `rebuilt`.
- Shuffled paths with a second row for one category in ten: 0.9 s for 200,000, and 7 s for a million.
- Merging, dissolving and removing a category with 20,000 scattered children and 100,000 entries, under
  up to 126 ancestors. The slowest took 0.9 s. The slowest of 20,000 edits of random later categories took 6 ms.
- A category with 20,000 parents, a million names that differ only in their high bits, and a million
  rounds of adding one category and removing or merging another. None took minutes or panicked.
- The slow cases that README.md names are about as it says. One path through 40,000 unrelated categories
  takes 22 s. Removing a branch takes 3 s in a dense or very deep catalog of 100,000.

## 2027-01-09, a second review, at 2ed72d3
Three more bugs, all about time or space. No wrong listing or total, lost data or panic was seen. The
bug above is still open. Each input starts from `var catalog = Catalog<Int, Int>.new()`, and the times
are from an optimized build.

### Bug 1: the order of two parents can make loading a hundred times slower
**Input.** A shallow tree, and a "used" copy of it. Used poetry is under both poetry and used literature.
Each category gets its parents as it's added.

```stet
catalog.add_path([0, size])  // books > used books
for name in 1..size { catalog.add_category(name, [(name - 1) / 8]) }
for name in 1..size { catalog.add_category(size + name, [name, size + (name - 1) / 8]) }
```

**The right answer** is about what it does when the last line's two parents are swapped, since the links
are the same. A caller can't just swap them, since the first parent is the main one (NOTES.md). Unlike
in the bug above, this catalog is known to need at most two ranges for any category.

**What it did:**

| Categories in all | As written | Longest list of ranges | Swapped | Longest list of ranges |
|-:|-:|-:|-:|-:|
| 200,000 | 1.1 s | 99,999 | 0.06 s | 2 |
| 1,000,000 | 30 s | 499,999 | 0.3 s | 2 |
| 2,000,000 | 112 s | 999,999 | 0.5 s | 2 |

A deep catalog needn't be large. Take a chain of 10,000, and then add a second whose step i has the
parents [step i of the first, step i - 1 of the second]. That took over 2 minutes and made 50 million
ranges. Swapped, it took 12 ms and made 30,000.

### Bug 2: `rebuilt` can make the lists of ranges a thousand times longer
**Input.** Two chains, such as "up to this price" in steps of one, and "on sale up to this price" in
steps of two. They load in under 10 ms, with at most two ranges for a category.

```stet
catalog.add_path(List.filled_by(2 * size, step => step))
catalog.add_path(List.filled_by(size, step => -1 - step))
for step in 0..size { catalog.link(-1 - step, 2 * step) }
rebuilt = catalog.rebuilt()
```

**The right answer** is lists that are about as short as before, in under a second. README.md says of a
catalog that was linked late that `rebuilt()` "shortens them again", and SPEC.md asks for short lists.

**What it did:**

| `size` | Ranges before | Ranges after | `rebuilt` took | Peak memory |
|-:|-:|-:|-:|-:|
| 2,000 | 9,998 | 2,005,000 | 0.9 s | 19 MB |
| 5,000 | 24,998 | 12,512,500 | 17 s | 107 MB |
| 10,000 | 49,998 | 50,025,000 | 110 s | 408 MB |

A shallow catalog shows it more mildly. Load a tree of 200,000, with eight children to a category, from
shuffled paths, and link every leaf under the end of a separate path of eight. `rebuilt` took that
from 375,016 ranges to 1,027,671.

### Bug 3: one widely filed entry makes each small reorganization slow
**Input.** A plain tree with a single entry, such as gift wrap, that's filed in every leaf. Then some
pairs of leaves are merged. Each leaf has no children and that one entry.

```stet
catalog.add_category(0)
for name in 1..200_000 { catalog.add_category(name, [(name - 1) / 8]) }
catalog.put(0, 5, List.filled_by(175_000, at => 25_000 + at))
for name in 25_000..33_000 by 2 { catalog.merge_category(name, name + 1) }
```

**The right answer** is a second or so. NOTES.md says that reorganizing a small category doesn't go
through the whole catalog, and README.md gives about 0.1 ms for one. The same 4,000 merges, done by
hand with `file`, `unfile` and `remove_category`, took 28 ms and left the same total.

**What it did.** It took 173 s, or 43 ms a merge. Dissolving such a leaf, or removing it as a branch, is
as slow. With the entry in 20,000 leaves, each edit takes 4 ms. A category that has all the leaves as
parents makes each merge take 3 ms.

### What was tried
All of it was from a separate program that added the package with `stet add`.
- The same links with the parents in another order, added in another order, linked late, and through
  `of` and `rebuilt`, comparing times and the numbers of ranges. That found bugs 1 and 2.
- Development, optimized, JavaScript and Wasm builds. They agreed on a digest of the numbers, ranges,
  totals and refusals from 30,000 random edits, with 777 renumberings and totals beyond an Int.
- In each of those builds, names and keys that are lists, variants, decimals, ranged Ints, optionals,
  records that can't be shown, huge Ints that differ by one, and odd texts (empty, NUL, `__proto__`).
  All gave the right answers, and a copy of a catalog wasn't changed by edits to the original.
- Each call that reads or edits an entry, 600,000 times in a catalog of 200,000. None took over 2 s in all.
- Taking that catalog apart one category at a time, by dissolving, merging, removing branches and
  removing leaves, and renaming every category. Each took under a second in all.
