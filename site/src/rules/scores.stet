import json { Json }
import ./level { Level, tour }

// The fewest balloons that each wall of the tour has been finished with, by the wall's seed.
pub data Scores { best: Map<Int, Size> = Map() }
pub Scores is Json

pub fn Scores.record(edit self, seed: Int, used: Size) {
  claim @best.get(seed) == min(used, old @best.get(seed) else used)

  // Playing again never costs the player a score, on this wall or any other.
  claim every other, before in old @best { @best.get(other) is some(now) and now <= before }

  // No other wall's score changes, and none gets a score that it didn't have.
  claim every other: Int { other == seed or @best.get(other) == old @best.get(other) }

  @best[seed] = min(used, @best.get(seed) else used)
}

pub fn Scores.stars(self, level: Level) -> Int {
  claim (result == 0) == not @best.has(level.seed)
  claim if @best.get(level.seed) is some(used) { result == level.stars(used) }

  @best.get(level.seed).map(used => level.stars(used)) else 0
}

pub fn Scores.first_unfinished(self) -> Level? {
  claim result == tour.first_where(level => not @best.has(level.seed))

  tour.first_where(level => @stars(level) == 0)
}
