// The game that's being played.
import ./rules/level { tour }

pub var level = tour[0]
pub var game = @level.new_game()
