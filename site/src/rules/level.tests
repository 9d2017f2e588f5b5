import ./point { Point }
import ./solutions

test "every wall of the tour can be finished with three stars" {
  level = tour[each(0..12)]
  var game = level.new_game()
  for (color, aim) in solutions.for_wall(level.seed) {
    game.land(level.next_splash(game, color, aim))
  }

  expect game.outcome() == :won and level.stars(game.splashes.size) == 3
}

test "a surprise wall can be finished by lobbing its answer at each patch" {
  level = surprise(each(0..40))
  var game = level.new_game()
  wall = level.wall()
  for i, patch in wall.patches {
    game.land(level.next_splash(game, wall.answer[i], Aim(patch.center())))
  }

  expect game.outcome() == :won
}

// The pairs of patches that have one color in the answer, with the closest first.
fn matching_pairs(wall: Wall) -> List<(Size, Size)> {
  centers = wall.patches.map(patch => patch.center())
  var pairs = List<(Size, Size)>()
  for second, color in wall.answer {
    for first in 0..second {
      if wall.answer[first] == color { pairs.push((first, second)) }
    }
  }

  pairs.sorted_by(((first, second)) => centers[first].distance_to(centers[second]))
}

// Colors two patches with each of a few streaks, and then lobs at each patch that's still wrong.
fn play_in_pairs(level: Level, streaks: Int) -> Game {
  var game = level.new_game(), paired = List<Size>()
  wall = level.wall()
  centers = wall.patches.map(patch => patch.center())
  for (first, second) in matching_pairs(wall) {
    if game.splashes.size == streaks { break }
    if paired.has(first) or paired.has(second) { continue }
    aim = Aim(centers[first], sweep: centers[second] - centers[first])
    game.land(level.next_splash(game, wall.answer[first], aim))
    paired.extend([first, second])
  }

  // A lob may spill over a patch that was right, so it can take more than one round.
  while game.outcome() == :playing {
    for i, color in wall.answer {
      if game.coats[i].color == color { continue }
      game.land(level.next_splash(game, color, Aim(centers[i])))
    }
  }

  game
}

test "a surprise wall can be finished with three stars" {
  set_time_limit(120s)
  level = surprise(each(0..40))

  // A streak also spoils what it crosses, so the best number of them depends on the wall.
  expect [3, 4, 5, 6].any(streaks => {
    game = play_in_pairs(level, streaks)
    game.outcome() == :won and level.stars(game.splashes.size) == 3
  })
}

test "a patch that only drips have reached takes the color that covers more of it" {
  level = tour[0]
  var game = level.new_game()

  // As they're drawn, the red drips cover 390 square units of patch 3, and the blue ones 660.
  game.land(level.next_splash(game, :red, Aim(Point(400, 120), sweep: Point(140, 0))))
  expect game.coats[3].color == :red
  game.land(level.next_splash(game, :blue, Aim(Point(340, 120), sweep: Point(200, 0))))
  expect game.coats[3].color == :blue
}

test "each throw of a game has a new balloon, and another try has the same ones" {
  level = tour[0]
  aim = Aim(quilt.frame.center())
  var game = level.new_game()
  first = level.next_splash(game, :red, aim)
  game.land(first)
  expect level.next_splash(game, :red, aim) != first
  expect level.next_splash(level.new_game(), :red, aim) == first
}

test "the tour runs from wall 1 to wall 12, and a surprise isn't on it" {
  for i, level in tour { expect level.is_on_tour() and level.seed == i + 1 }
  expect tour[0].next() == tour[1] and tour[11].next() is none
  expect not surprise(0).is_on_tour() and surprise(0).next() is none
}

// A kept wall is found by its seed, so these must never change.
test "a surprise wall is named by its number, and has the seed that it always had" {
  expect Level.of_seed(13)?.name == "Surprise Wall 0"
  expect Level.of_seed(48226)?.name == "Surprise Wall 48213"
  expect Level.of_seed(1_000_012)?.name == "Surprise Wall 999999"
  expect Level.of_seed(1_000_013) is none
}

expect [4, 5, 6, 7, 8, 10].map(used => tour[0].stars(used)) == [3, 3, 2, 2, 1, 1]
