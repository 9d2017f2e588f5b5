// A game together with the throws that made it, from which it can be made again.
import ./aim { Aim }
import ./color { Color }
import ./game { Game }
import ./level { Level }

pub data Throw { color: Color, aim: Aim }

pub type Attempt {
  pub readonly level: Level,
  pub readonly game: Game,
  pub readonly throws: List<Throw> = [],
}
  // The game depends on nothing but its level and its throws.
  claim identical(some(@game), game_after(@throws, @level))

spec fn game_after(throws: [Throw], level: Level) -> Game? {
  latest = throws.last() else return started(level)
  landed(latest, try game_after(throws[..throws.size - 1], level), level)
}

// These two are optional only so that a proof can read a call that doesn't return as none.
fn started(level: Level) -> Game? { level.new_game() }

fn landed(throw: Throw, take game: Game, level: Level) -> Game? {
  game.land(level.next_splash(game, throw.color, throw.aim))
  game
}

pub fn Attempt.new(level: Level, throws: [Throw] = []) -> Attempt {
  claim identical(result.level, level) and identical(result.throws, throws)

  var attempt = Attempt { level, game: level.new_game() }
  for throw in throws { attempt.land(throw) }
  attempt
}

pub fn Attempt.land(edit self, throw: Throw) {
  claim identical(@level, old @level) and identical(@throws, old @throws + [throw])

  @game.land(@level.next_splash(@game, throw.color, throw.aim))
  @throws.push(throw)
}

// It's the same in every part, down to which color held a tie, so it plays on the same too.
pub proof fn comes_back_exactly(attempt: Attempt) {
  claim if Attempt(attempt.level, throws: attempt.throws) returns again {
    identical(again, attempt)
  }
}
