import ./samples

fn all_pairs(count: Size) -> List<Border> {
  var pairs = List<Border>()
  for second in 0..count {
    for first in 0..second { pairs.push(Border { first, second }) }
  }

  pairs
}

test "four panes are given one color each" {
  expect Wall.of_patches(samples.window_panes())?.answer == [:red, :yellow, :green, :blue]
}

test "four patches that all touch have an answer, and five wouldn't" {
  expect complete_answer([], 4, all_pairs(4)) is not none
  expect complete_answer([], 5, all_pairs(5)) is none
}

test "the search backs up when the last patch finds all four colors around it" {
  around_last = List.filled_by(4, first => Border { first, second: 4 })
  expect complete_answer([], 5, around_last) == [:red, :yellow, :green, :red, :blue]
}
