test "heirs take the place of a mark that's gone, and the earlier of a repeat is kept" {
  gone = Set<Mark>.of([5])
  expect replaced([2, 5, 3], gone, [7, 6]) == [2, 7, 6, 3]
  expect replaced([2, 5, 4, 3], gone, [3, 2]) == [2, 3, 4]
  expect replaced([2, 5, 3], gone, []) == [2, 3]
}
