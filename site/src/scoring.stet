// The best scores that the browser keeps, which are the same in every tab.
import storage
import ./rules/level { Level }
import ./rules/scores { Scores }

live saved = storage.slot("scores", Scores {})
pub live scores = @saved.value

pub fn read() { @saved.read_again() }

pub fn save(level: Level, used: Size) {
  if level.is_on_tour() { @saved.change(it => it.record(level.seed, used)) }
}
