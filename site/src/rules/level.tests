import ./solutions

test "every wall of the tour can be finished with three stars" {
  level = tour[each(0..12)]
  var game = level.new_game()
  for (color, aim) in solutions.for_wall(level.seed) {
    game.land(level.next_splash(game, color, aim))
  }

  expect game.outcome() == :won and level.stars(game.splashes.size) == 3
}

test "a surprise wall can be finished by lobbing its answer at each patch" {
  level = surprise(u32(each(0..40)))
  var game = level.new_game()
  wall = level.wall()
  for i, patch in wall.patches {
    game.land(level.next_splash(game, wall.answer[i], Aim(patch.center())))
  }

  expect game.outcome() == :won
}

test "the tour runs from wall 1 to wall 12, and a surprise isn't on it" {
  for i, level in tour { expect level.number() == i + 1 }
  expect tour[0].next() == tour[1] and tour[11].next() is none
  expect surprise(0).number() is none and surprise(0).next() is none
}

expect [4, 5, 6, 7, 8, 10].map(used => tour[0].stars(used)) == [3, 3, 2, 2, 1, 1]
