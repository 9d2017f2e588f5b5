import ./color { Color }
import ./polygon { Polygon }
import ./quilt
import ./samples

fn window_game(balloons: Size) -> Game {
  Game(Wall.of_patches(samples.window_panes()) else panic("a window has an answer"), balloons)
}

fn Game.fill(edit self, pane: Size, color: Color) {
  splash = Splash.of_shape(color, @wall.patches[pane])
  @land(splash)
}

test "a checkerboard wins, even with the very last balloon" {
  var game = window_game(4)
  for pane, color in [Color.red, Color.blue, Color.blue, Color.red] {
    expect game.outcome() == :playing and game.clashes().is_empty()
    expect (game.painted_count(), game.balloons_left()) == (pane, 4 - pane)
    game.fill(pane, color)
  }

  expect game.outcome() == :won
}

test "a wall that's all painted isn't finished while two neighbors match" {
  var game = window_game(5)
  for pane, color in [Color.red, Color.red, Color.blue, Color.green] { game.fill(pane, color) }
  expect game.outcome() == :playing and game.clashes() == [Border { first: 0, second: 1 }]
  game.fill(1, :yellow)
  expect game.outcome() == :won
}

test "the game is lost when the balloons run out, and nothing more lands" {
  var game = window_game(1)
  game.fill(0, :red)
  game.fill(1, :blue)
  expect game.outcome() == :lost and game.painted_count() == 1
}

test "each spot of the grid counts for exactly one patch" {
  game = Game(quilt.generate(each(0..3), each(1, 6, 30)), 1)
  first_column = Coat.bare(Polygon.rectangle(0, 0, 3, 480)).spots
  var owners = List.filled(280 * 160, 0)
  for coat in game.coats {
    expect not coat.spots.is_empty()
    for spot in coat.spots {
      (column, row) = (spot.place.x.to_int_clamped() / 3, spot.place.y.to_int_clamped() / 3)
      expect spot.place.y == F64(3 * row) + 1.5
      expect spot.place.x.is_near(first_column[row].place.x + F64(3 * column), 1e-9)
      owners[280 * row + column] += 1
    }
  }

  expect owners.all(count => count == 1)
}

// The model divides the window into 4 by 4 squares, and a block covers some of them.
type Line = Int where 0 <= it <= 3
type Block { color: Color, left: Line, top: Line, extra_width: Line, extra_height: Line }

fn pane_of(square: Int) -> Int { square / 8 * 2 + square % 4 / 2 }

test "the panes take the colors that a plain model gives them" (blocks: [Block; 6]) {
  var game = window_game(6)
  var squares: List<Color?> = List.filled(16, none), colors: List<Color?> = List.filled(4, none)
  for block in blocks {
    if game.outcome() == :won { return }
    (right, bottom) = (block.left + block.extra_width + 1, block.top + block.extra_height + 1)
    sides = [block.left, block.top, right, bottom].map(line => F64(line) * 120.0)
    game.land(
      Splash.of_shape(block.color, Polygon.rectangle(sides[0], sides[1], sides[2], sides[3]))
    )

    for square in 0..16 {
      if block.left <= square % 4 < right and block.top <= square / 4 < bottom {
        squares[square] = block.color
      }
    }

    for pane in 0..4 {
      var counts = [0; 4]
      for square, paint in squares {
        if pane_of(square) == pane and paint is some(color) { counts[Int(color)] += 1 }
      }

      ranked = Color.all.sorted_by(color => -counts[Int(color)])
      if counts[Int(ranked[0])] > counts[Int(ranked[1])] { colors[pane] = ranked[0] }
    }

    expect game.coats.map(coat => coat.color) == colors
  }
}
