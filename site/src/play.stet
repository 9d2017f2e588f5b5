// The game that's being played.
import ./aiming
import ./keeping
import ./rules/aim { Aim }
import ./rules/attempt { Attempt, Throw }
import ./rules/color { Color }
import ./rules/forecast { Forecast }
import ./rules/level { Level, surprise, surprise_count }
import ./scoring
import ./sound

const flight_milliseconds = 620.0

// A balloon in the air. `progress` runs from 0 to 1.
pub data Flight { aim: Aim, color: Color, progress: F64 = 0.0 }

// opening.stet fills this in as the page starts, before anything reads it.
var attempt: Attempt? = none
const not_open = "no game is open yet"

pub live level = @attempt?.level else panic(not_open)
pub live game = @attempt?.game else panic(not_open)

pub var bucket = Color.red
pub var flight: Flight? = none
pub var shows_answer = false

// The level that will start if the player agrees to wipe this wall.
pub var asked_for: Level? = none
pub live is_asking = @asked_for is not none

// The answer isn't given away while the wall can still be won, and no balloon flies after the end.
tested claim if @shows_answer { @game.outcome() == :lost }
tested claim if @flight is not none { @game.outcome() == :playing }
tested claim @game.balloons == @level.balloons and @game.coats.size == @level.patches
tested claim if @is_asking { @game.is_half_painted() }

pub live patch_colors = if @shows_answer {
  @game.wall.answer.map(color => some(color))
} else {
  @game.coats.map(coat => coat.color)
}

pub live bare_count = @game.coats.size - @game.painted_count()
pub live clashes = @game.clashes()
pub live outcome = @game.outcome()
pub live can_throw = @outcome == :playing and @flight is none

// Gives up any game for this one, without asking. It saves nothing.
pub fn open(take next: Attempt) {
  show(next)
  @bucket = :red
}

// This asks first if the wall is half painted.
pub fn start(next: Level) {
  aiming.drop_aim()
  if @game.is_half_painted() { ask_about(next) } else { replace_game(next) }
}

pub fn ask_about(next: Level) { @asked_for = next }

pub fn keep_painting() { @asked_for = none }

pub fn wipe() {
  if @asked_for is some(next) { replace_game(next) }
}

fn replace_game(next: Level) {
  proved require @asked_for is not none or not @game.is_half_painted()

  show(Attempt(next))
  keeping.forget_own()
}

fn show(take next: Attempt) {
  throw.stop()
  @asked_for = none
  @flight = none
  @shows_answer = false
  @attempt = next
}

pub fn start_surprise() { start(any_surprise()) }

pub fn any_surprise() -> Level { surprise(Random.below(surprise_count)) }

pub fn toggle_answer() { @shows_answer = not @shows_answer }

pub fn pick(color: Color) { @bucket = color }

// What `throw` would do now, or none if it would do nothing.
pub fn forecast_for(aim: Aim) -> Forecast? {
  if @can_throw { Forecast(try @attempt, Throw { color: @bucket, aim }) } else { none }
}

pub action throw(aim: Aim) {
  skip if running

  if not @can_throw { return }

  // The player may pick the next bucket while this balloon is in the air.
  color = @bucket
  sound.whoosh()
  await fly(aim, color)
  land(aim, color)
}

fn land(aim: Aim, color: Color) {
  clashes_before = @clashes.size
  edit playing = @attempt else panic(not_open)
  playing.land(Throw { color, aim })

  // Reading the var afresh ends the edit here. A longer one would cost a copy of the game.
  keeping.keep(@attempt else panic(not_open))
  if @outcome == :won { scoring.save(@level, @game.splashes.size) }

  // This balloon may have been in the air while the player lined up another, or was asked about
  // wiping the wall.
  if @outcome != :playing {
    @asked_for = none
    aiming.drop_aim()
  }

  sound.splat()
  match @outcome {
    :playing => if @clashes.size > clashes_before { sound.clash() }
    :won => sound.fanfare()
    :lost => sound.sigh()
  }
}

fn fly(aim: Aim, color: Color) {
  @flight = Flight { aim, color }
  takeoff = await Window.next_frame()
  loop {
    progress = (await Window.next_frame() - takeoff) / flight_milliseconds
    if progress >= 1.0 { break }
    @flight = Flight { aim, color, progress }
  }

  @flight = none
}
