import ./level { tour }
import ./solutions

test "a game that's made again after each throw is still won with the last" {
  var attempt = Attempt(tour[1])
  for (color, aim) in solutions.for_wall(2) {
    expect attempt.game.outcome() == :playing
    attempt = Attempt(attempt.level, throws: attempt.throws)
    attempt.land(Throw { color, aim })
  }

  expect attempt.game.outcome() == :won and attempt.game.balloons_left() == 7
}

// A kept wall is made again from its throws, so these must never change.
test "the last wall's recorded game paints as many spots of each color as it always has" {
  throws = solutions.for_wall(12).map(((color, aim)) => Throw { color, aim })
  coats = Attempt(tour[11], throws: throws).game.coats
  expect Color.all.map(color => coats.sum(coat => coat.coverage(color))) == [5782, 6629, 4015, 5651]
}
