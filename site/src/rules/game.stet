// One try at one wall.
import ./borders { Border, has_no_repeats, is_border }
import ./coat { Coat, covers_most }
import ./color { Color }
import ./point { Point }
import ./splash { Splash }
import ./wall { Wall }

pub type Outcome = playing | won | lost

// `coats` has the paint on each patch, and `splashes` has one for each balloon that's been thrown.
pub type Game {
  pub readonly wall: Wall,
  pub readonly balloons: Size,
  pub readonly coats: List<Coat>,
  pub readonly splashes: List<Splash> = [],
}
  claim @coats.size == @wall.patches.size
  claim @splashes.size <= @balloons
  claim every i, coat in @coats { coat.is_on(@wall.patches[i]) }
  // The paint that's counted is the paint that's drawn: each spot shows the newest splash over it.
  claim every coat in @coats {
    every spot in coat.spots { spot.paint == paint_at(spot.place, @splashes) }
  }

spec fn paint_at(place: Point, splashes: [Splash]) -> Color? {
  newest = try splashes.last()
  if newest.covers(place) { newest.color } else { paint_at(place, splashes[..splashes.size - 1]) }
}

pub fn Game.new(take wall: Wall, balloons: Size) -> Game {
  claim identical(result.wall, old wall)
  claim result.balloons == balloons and result.splashes.is_empty()
  claim every coat in result.coats { coat.is_bare() }

  Game { coats: wall.patches.map(patch => Coat.bare(patch)), wall, balloons }
}

pub fn Game.balloons_left(self) -> Size {
  claim result + @splashes.size == @balloons

  @balloons - @splashes.size
}

pub fn Game.painted_count(self) -> Size {
  claim result + @coats.count(coat => coat.color is none) == @wall.patches.size

  @coats.count(coat => coat.color is not none)
}

// The borders that have the same color on both sides. Two bare patches don't clash.
pub fn Game.clashes(self) -> List<Border> {
  claim every pair: Border {
    result.has(pair)
      == (is_border(pair, @wall.patches)
        and @coats[pair.first].color is some(color)
        and @coats[pair.second].color == color)
  }

  claim has_no_repeats(result)

  @wall.borders.filter(border => @is_clash(border))
}

fn Game.is_clash(self, border: Border) -> Bool {
  color = @coats[border.first].color
  color is not none and color == @coats[border.second].color
}

// Every patch has a color, and none has the same one as a patch that it shares an edge with.
spec fn Game.is_finished(self) -> Bool {
  (every coat in @coats { coat.color is not none }) and every pair: Border {
    if is_border(pair, @wall.patches) { @coats[pair.first].color != @coats[pair.second].color }
  }
}

pub fn Game.outcome(self) -> Outcome {
  claim (result == :won) == @is_finished()
  claim (result == :lost) == (not @is_finished() and @splashes.size == @balloons)

  // The answer that's shown after a loss would have won.
  claim if every i, coat in @coats { coat.color == @wall.answer[i] } { result == :won }

  is_painted = @coats.all(coat => coat.color is not none)
  if is_painted and not @wall.borders.any(border => @is_clash(border)) { return :won }
  if @balloons_left() == 0 { :lost } else { :playing }
}

pub fn Game.is_half_painted(self) -> Bool {
  claim result == (0 < @splashes.size < @balloons and not @is_finished())

  not @splashes.is_empty() and @outcome() == :playing
}

// Lands one balloon, unless the game is over.
pub fn Game.land(edit self, splash: Splash) {
  // A finished wall can't be spoiled, and a balloon that isn't there can't be thrown.
  spec was_over = old @is_finished() or old @splashes.size == old @balloons
  claim if was_over { identical(self, old self) }
  claim identical(@wall, old @wall) and @balloons == old @balloons

  // The splash that's kept for drawing is the one that lands, and it lands on every patch.
  claim was_over or identical(@splashes, old @splashes + [splash])
  claim was_over or every i, before in old @coats {
    identical(@coats[i].spots, before.spots.map(spot => spot.under(splash)))
  }

  // Each patch takes the color that now covers most of it, and a tie leaves its color unchanged.
  claim every coat in @coats {
    every color: Color {
      if covers_most(color, coat.spots) { coat.color == color }
    }
  }

  claim every i, coat in @coats {
    (any color: Color { covers_most(color, coat.spots) }) or coat.color == (old @coats)[i].color
  }

  // The player's work is safe: no patch goes bare again, and one that's missed keeps its color.
  claim every i, before in old @coats { before.color is none or @coats[i].color is not none }
  claim every i, before in old @coats {
    (any spot in before.spots { splash.covers(spot.place) }) or @coats[i].color == before.color
  }

  if @outcome() != :playing { return }
  for edit coat in @coats { coat.receive(splash) }
  @splashes.push(splash)
}
