// 0 forks into 1 and 2, and 2 into 3 and 4.
const sample_parents: List<Size?> = [none, 0, 0, 2, 2]

test "times add up along each branch" {
  times = arrivals(sample_parents, [10, 50, 5, 7, 20])
  expect times == [10, 60, 15, 22, 35]
  expect finales(sample_parents) == [1, 3, 4]
  expect latest_beyond(sample_parents, times) == [60, 60, 35, 22, 35]
}

test "a single path is its own finale, and ties have no gap" {
  expect finales([none]) == [0]
  expect spread([7]) == 0 and spread([7, 7]) == 0
  expect spread([22, 60, 35]) == 38
}

test "a path is early only if all that it leads to is" {
  times = [10, 60, 15, 22, 35]
  expect early_paths(sample_parents, times, 24) == [false, false, true, true, true]
  expect early_paths(sample_parents, times, 25) == [false, false, false, true, false]
}

test "a path's finales land from the first to the last, and its own end doesn't count" {
  spans = landings([none, 0, 0, 1, 1], [10, 20, 45, 50, 30])
  expect spans.map(span => (span.first, span.last))
    == [(30, 50), (30, 50), (45, 45), (50, 50), (30, 30)]
}
