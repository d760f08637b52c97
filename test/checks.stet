// What the scripts in this folder check of a large catalog. Each check panics if it isn't met.
import ./shapes { Large }

// Prints how long some work took, and checks that against its limit, if it has one.
pub fn timed<T, E>(what: Str, limit: Duration?, work: fn() -> T fails E) -> T fails E {
  timed_by_outcome(what, _ => limit, work)
}

// This is `timed`, for work whose limit depends on what it makes.
pub fn timed_by_outcome<T, E>(
  what: Str,
  limit_for: fn(T) -> Duration? fails E,
  work: fn() -> T fails E,
) -> T fails E {
  start = Clock.monotonic()
  outcome = work()
  took = Clock.monotonic() - start
  Console.print("{what}: {took.ms()} ms")
  if limit_for(outcome) is some(limit) and took > limit {
    panic("{what}: took {took}, and the limit is {limit}")
  }

  outcome
}

pub fn check(what: Str, is_right: Bool) {
  if not is_right { panic("{what}: an answer is wrong") }
}

// Compares what a catalog says is under a category with a search along its links.
pub fn check_by_search(what: Str, large: Large, category: Int) {
  var under = Set.of([category]), done = 0
  while done < under.size {
    under.extend(large.children(under.key_at(done)))
    done += 1
  }

  inside = large.all_entries().filter(entry => {
    large.categories_of(entry.key) is some(names) and names.any(name => under.has(name))
  })

  is_right = large.categories().all(name => large.is_under(name, category) == under.has(name))
    and large.categories_under(category).sorted() == under.keys().sorted()
    and large.entries_under(category).sorted_by(entry => entry.key)
      == inside.sorted_by(entry => entry.key)
    and large.total(category) == inside.sum(entry => entry.amount)
  check("{what}, category {category}", is_right)
}

pub fn check_mean_ranges(what: Str, large: Large, most: F64) {
  counts = range_counts(large)
  mean = F64(counts.sum()) / F64(counts.size)
  Console.print(
    "{what}: {mean.to_fixed(2)} ranges each, at most {counts.max() else 0}, "
      + "{large.renumberings()} renumberings"
  )
  if mean > most { panic("{what}: the mean is over {most} ranges") }
}

pub fn range_counts(large: Large) -> List<Int> {
  large.categories().map(name => large.ranges(name).size)
}
