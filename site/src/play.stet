// The game that's being played.
import ./rules/aim { Aim }
import ./rules/color { Color }
import ./rules/level { tour }

pub var level = tour[0]
pub var game = @level.new_game()
pub var bucket = Color.red

pub live patch_colors = @game.coats.map(coat => coat.color)
pub live clashes = @game.clashes()
pub live outcome = @game.outcome()

pub fn pick(color: Color) { @bucket = color }

pub fn throw(aim: Aim) { @game.land(@level.next_splash(@game, @bucket, aim)) }
