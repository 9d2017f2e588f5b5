// The walls along the canal, and what each one allows.
import ./aim { Aim }
import ./color { Color }
import ./game { Game }
import ./quilt { PatchCount }
import ./splash { Splash }
import ./wall { Wall }

// `par` is the most balloons that earn three stars.
pub data Level { key seed: Int, name: Text, patches: PatchCount, balloons: Size, par: Size }
  where par <= balloons

// On the tour, a wall's seed is also its number, in its title, its link and the scores. The last
// four have fewer balloons than patches, so some splashes have to do two jobs.
pub const tour: List<Level> = [
  Level { seed: 1, name: "The Boathouse", patches: 6, balloons: 10, par: 5 },
  Level { seed: 2, name: "Baker's Yard", patches: 8, balloons: 12, par: 7 },
  Level { seed: 3, name: "The Ropewalk", patches: 10, balloons: 14, par: 8 },
  Level { seed: 4, name: "Herring Quay", patches: 12, balloons: 15, par: 10 },
  Level { seed: 5, name: "The Old Dyeworks", patches: 14, balloons: 17, par: 11 },
  Level { seed: 6, name: "Cooper's Lock", patches: 16, balloons: 18, par: 13 },
  Level { seed: 7, name: "The Tulip Market", patches: 18, balloons: 19, par: 15 },
  Level { seed: 8, name: "Lantern Wharf", patches: 20, balloons: 20, par: 16 },
  Level { seed: 9, name: "The Weigh House", patches: 22, balloons: 21, par: 18 },
  Level { seed: 10, name: "Miser's Landing", patches: 24, balloons: 22, par: 19 },
  Level { seed: 11, name: "Quilters' Hall", patches: 27, balloons: 25, par: 21 },
  Level { seed: 12, name: "The Mapmaker's", patches: 30, balloons: 28, par: 25 },
]

pub const surprise_count = 1_000_000
pub type SurpriseNumber = Int where 0 <= it < surprise_count

// The surprise walls' seeds follow the tour's.
const first_surprise_seed = tour.size + 1

pub fn surprise(number: SurpriseNumber) -> Level {
  claim not result.is_on_tour() and result.surprise_number() == number

  seed = first_surprise_seed + number
  Level { seed, name: "Surprise Wall {number}", patches: 20, balloons: 22, par: 17 }
}

pub fn Level.of_seed(seed: Int) -> Level? {
  claim every level in tour {
    if level.seed == seed { result == level }
  }

  claim every number: SurpriseNumber {
    if surprise(number).seed == seed { result == surprise(number) }
  }

  if seed <= tour.size { return tour.first_where(level => level.seed == seed) }
  surprise(try SurpriseNumber.of(seed - first_surprise_seed))
}

pub fn Level.is_on_tour(self) -> Bool { 1 <= @seed <= tour.size }

pub fn Level.surprise_number(self) -> SurpriseNumber? {
  if @seed < first_surprise_seed { none } else { SurpriseNumber.of(@seed - first_surprise_seed) }
}

pub fn Level.title(self) -> Text {
  if @is_on_tour() { "Wall {@seed} of {tour.size}: {@name}" } else { @name }
}

pub fn Level.next(self) -> Level? {
  if @is_on_tour() { tour.get(@seed) } else { none }
}

pub fn Level.wall(self) -> Wall { quilt.generate(@seed, @patches) }

pub fn Level.new_game(self) -> Game {
  claim identical(result.wall, @wall())
  claim result.balloons == @balloons and result.splashes.is_empty()

  Game(@wall(), @balloons)
}

// The balloons come in the same order on every try, so the same throws give the same result.
pub fn Level.next_splash(self, game: Game, color: Color, aim: Aim) -> Splash {
  claim result.color == color

  Splash(color, aim, @seed * 100 + game.splashes.size)
}

// The stars for a wall that was finished with this many balloons.
pub fn Level.stars(self, used: Int) -> Int {
  claim 1 <= result <= 3
  claim (result == 3) == (used <= @par)

  // A second star is for going over par by no more than the balloons that are left.
  claim if @par < used { (result == 2) == (used - @par <= @balloons - used) }

  if used <= @par { 3 } else if used <= (@par + @balloons) / 2 { 2 } else { 1 }
}

pub proof fn fewer_balloons_never_cost_a_star(level: Level, fewer: Int, more: Int) {
  require fewer <= more

  claim level.stars(fewer) >= level.stars(more)
}
