// What a throw would do, found by making it on a copy of the game.
import ./attempt { Attempt, Throw }
import ./borders { Border }
import ./color { Color }
import ./game { Game, Outcome }
import ./level { Level }
import ./splash { Splash }

// `changes` has, for each patch, the color that it would take, or none if it would stay as it is.
// `stars` is 0 unless the throw would win.
pub data Forecast {
  splash: Splash,
  changes: List<Color?>,
  new_clashes: List<Border>,
  mended_clashes: List<Border>,
  painted_count: Size,
  clash_count: Size,
  outcome: Outcome,
  stars: Int,
}

pub fn Forecast.new(attempt: Attempt, throw: Throw) -> Forecast {
  before = attempt.game
  splash = attempt.level.next_splash(before, throw.color, throw.aim)
  var after = copy before
  after.land(splash)

  (clashes_before, clashes_after) = (before.clashes(), after.clashes())
  outcome = after.outcome()
  Forecast {
    splash,
    changes: List.filled_by(before.coats.size, i => {
      if after.coats[i].color == before.coats[i].color { none } else { after.coats[i].color }
    }),
    new_clashes: clashes_after.filter(border => not clashes_before.has(border)),
    mended_clashes: clashes_before.filter(border => not clashes_after.has(border)),
    painted_count: after.painted_count(),
    clash_count: clashes_after.size,
    outcome,
    stars: if outcome == :won { attempt.level.stars(after.splashes.size) } else { 0 },
  }
}

// `Attempt.land` is how the page makes a real throw.
fn thrown(take attempt: Attempt, throw: Throw) -> Game {
  attempt.land(throw)
  attempt.game
}

pub proof fn a_throw_does_what_was_forecast(attempt: Attempt, throw: Throw) {
  claim if Forecast(attempt, throw) returns forecast and thrown(attempt, throw) returns after {
    forecast.tells_colors(attempt.game, after)
      and forecast.tells_clashes(attempt.game, after)
      and forecast.tells_result(attempt.level, after)
      and (attempt.game.outcome() != :playing
        or identical(after.splashes, attempt.game.splashes + [forecast.splash]))
  }
}

// Each patch that changes is marked with the color that it takes, and no other is marked.
spec fn Forecast.tells_colors(self, before: Game, after: Game) -> Bool {
  @changes.size == before.coats.size == after.coats.size
    and @painted_count == after.painted_count()
    and every i, change in @changes {
      (was, now) = (before.coats[i].color, after.coats[i].color)
      if change is none { now == was } else { now == change and now != was }
    }
}

spec fn Forecast.tells_clashes(self, before: Game, after: Game) -> Bool {
  @clash_count == after.clashes().size and every pair: Border {
    (did, does) = (before.clashes().has(pair), after.clashes().has(pair))
    @new_clashes.has(pair) == (does and not did) and @mended_clashes.has(pair) == (did and not does)
  }
}

spec fn Forecast.tells_result(self, level: Level, after: Game) -> Bool {
  @outcome == after.outcome()
    and @stars == if @outcome == :won { level.stars(after.splashes.size) } else { 0 }
}

pub fn Forecast.line(self) -> Text {
  if @outcome == :won { return "Wins with {@stars.with_noun("star", "stars")}" }
  if @outcome == :lost { return "Last balloon: not finished" }
  if @changes.all(change => change is none) { return "No patch changes" }

  clashes = @clash_count.with_noun("clash", "clashes")
  "After this throw: {@painted_count} of {@changes.size} painted, {clashes}"
}
