// The half-painted wall that the browser keeps. It isn't in a `storage.slot`, since a tab's game
// mustn't follow what other tabs save.
import json { Json }
import ./rules/attempt { Attempt, Throw }
import ./rules/level { Level }

// `stamp` is random, and tells apart two tabs' games that have had the same throws.
data Kept { stamp: Int, seed: Int, throws: List<Throw> }
Kept is Json { is_saved = true }

const storage_key = "wall"

// What this tab last restored, or has saved since.
var own_text: Text? = none

// This differs after each landing, whichever page of whichever tab it was on.
pub fn stored_text() -> Text? { Storage.get(:local, storage_key) }

// From now on, the kept wall counts as this tab's own.
pub fn restore() -> Attempt? {
  @own_text = stored_text()
  from_text(try @own_text)
}

// This follows each landing, and replaces whichever wall was kept.
pub fn keep(attempt: Attempt) {
  stamp = Random.below(1_000_000_000)
  @own_text = if attempt.game.is_half_painted() { to_text(attempt, stamp) } else { none }

  // If there's no room, an older wall mustn't come back in this one's place.
  if not Storage.set(:local, storage_key, @own_text) { clear() }
}

// If another tab's wall has been kept since, that one stays.
pub fn forget_own() {
  if @own_text.take() is some(text) and stored_text() == text { clear() }
}

// This fails only if storage is blocked, and then nothing is kept.
fn clear() { _ = Storage.set(:local, storage_key, none) }

fn to_text(attempt: Attempt, stamp: Int) -> Text {
  json.encode(Kept { stamp, seed: attempt.level.seed, throws: attempt.throws })
}

fn from_text(text: Str) -> Attempt? {
  claim if result is some(attempt) { attempt.game.is_half_painted() }

  kept = try json.try_decode<Kept>(text)
  level = try Level.of_seed(kept.seed)
  attempt = Attempt(level, throws: kept.throws)
  if attempt.game.is_half_painted() { attempt } else { none }
}
