import ./aim { Aim }
import ./level { tour }
import ./point { Point }
import ./solutions

fn lob(color: Color, x: F64, y: F64) -> Throw { Throw { color, aim: Aim(Point(x, y)) } }

fn on_first_wall(throws: [Throw], next: Throw) -> Forecast {
  Forecast(Attempt(tour[0], throws: throws), next)
}

test "a clash that stays is counted, but is neither new nor mended" {
  forecast = on_first_wall([lob(:red, 520, 400)], lob(:blue, 150, 120))
  expect forecast.new_clashes.is_empty() and forecast.mended_clashes.is_empty()
  expect forecast.line() == "After this throw: 3 of 6 painted, 1 clash"
}

test "a clash whose two sides both change to one color is neither new nor mended" {
  forecast = on_first_wall([lob(:red, 150, 310)], lob(:blue, 150, 310))
  expect forecast.changes == [:blue, :blue, none, none, none, none]
  expect forecast.new_clashes.is_empty() and forecast.mended_clashes.is_empty()
}

test "a win counts its own balloon toward the stars, and beats the last balloon" {
  (wasted, line) = each(
    (0, "Wins with 2 stars"),
    (1, "Wins with 2 stars"),
    (2, "Wins with 1 star"),
    (4, "Wins with 1 star"),
  )
  throws = List.filled(1 + wasted, lob(:red, 150, 120))
    + [lob(:blue, 150, 420), lob(:blue, 450, 80), lob(:yellow, 450, 350), lob(:red, 740, 80)]
  expect on_first_wall(throws, lob(:green, 730, 400)).line() == line
}

test "each throw of a recorded game does what was forecast" {
  set_time_limit(120s)
  number = each(1, 7, 12)
  var attempt = Attempt(tour[number - 1])
  var colors: List<Color?> = List.filled(attempt.level.patches, none), clashes = List<Border>()
  for (color, aim) in solutions.for_wall(number) {
    forecast = Forecast(attempt, Throw { color, aim })
    for i, change in forecast.changes {
      expect change is none or change != colors[i]
      if change is not none { colors[i] = change }
    }

    clashes.retain(border => not forecast.mended_clashes.has(border))
    clashes.extend(forecast.new_clashes)
    attempt.land(Throw { color, aim })
    expect attempt.game.coats.map(coat => coat.color) == colors
    expect attempt.game.clashes() == clashes.sorted_by(border => (border.second, border.first))
    expect (forecast.line() == "Wins with 3 stars") == (attempt.game.outcome() == :won)
  }

  expect attempt.game.outcome() == :won
}
