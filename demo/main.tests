test "the courier's ride has one of everything" {
  found = match_trace(neighborhood(), couriers_ride(), courier)
  expect found.routes.size == 3 and found.fates.count(fate => fate is :outlier) == 1
  expect found.forks.map(fork => (fork.taken, fork.alternative)) == [([1, 2, 3], [4, 5, 6])]
  expect found.gaps.map(gap => gap.cause) == [:unmapped, :wrong_way]
  expect found.missing_paths.map(path => path.gap) == [0]
}
