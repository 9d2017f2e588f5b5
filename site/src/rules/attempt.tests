import ./level { tour }
import ./solutions

test "a game that's made again after each throw is still won with the last" {
  var attempt = Attempt(tour[1])
  for (color, aim) in solutions.for_wall(2) {
    expect attempt.game.outcome() == :playing
    attempt = Attempt(attempt.level, throws: attempt.throws)
    attempt.land(Throw { color, aim })
  }

  expect attempt.game.outcome() == :won and attempt.game.balloons_left() == 7
}
