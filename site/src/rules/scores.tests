test "each wall keeps its own best score, and the first unfinished one is next" {
  var scores = Scores {}
  expect scores.first_unfinished() == tour[0]
  for (seed, used) in [(1, 7), (3, 14), (1, 5), (1, 10)] { scores.record(seed, used) }
  expect tour[..4].map(level => scores.stars(level)) == [3, 0, 1, 0]
  expect scores.first_unfinished() == tour[1]
}
