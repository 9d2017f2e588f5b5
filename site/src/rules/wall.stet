// A wall: its patches, their borders, and a way to color them.
import ./borders { Border, find_borders, has_no_repeats, is_border }
import ./color { Color }
import ./polygon { Polygon }

pub type Wall {
  pub readonly patches: List<Polygon>,
  pub readonly borders: List<Border>,
  pub readonly answer: List<Color>,
}
  claim every pair: Border { @borders.has(pair) == is_border(pair, @patches) }
  claim has_no_repeats(@borders)
  // No wall exists without an answer, which colors every patch differently from its neighbors.
  claim @answer.size == @patches.size
  claim every border in @borders {
    border.second < @answer.size and @answer[border.first] != @answer[border.second]
  }

// This is none if four colors aren't enough, which can't happen unless the patches overlap.
pub fn Wall.of_patches(take patches: List<Polygon>) -> Wall? {
  claim if result is some(wall) { identical(wall.patches, old patches) }

  // Patches are refused only if every way to color them has a clash.
  claim if result is none {
    every colors: List<Color> {
      colors.size != old patches.size or any pair: Border {
        is_border(pair, old patches) and colors[pair.first] == colors[pair.second]
      }
    }
  }

  borders = find_borders(patches)
  answer = try complete_answer([], patches.size, borders)
  Wall { patches, borders, answer }
}

// The colors are those of the first few patches.
spec fn has_no_clash(colors: [Color], borders: [Border]) -> Bool {
  every border in borders {
    if border.second < colors.size { colors[border.first] != colors[border.second] }
  }
}

spec fn completes(answer: [Color], colors: [Color], patch_count: Size, borders: [Border]) -> Bool {
  colors.size <= answer.size == patch_count
    and has_no_clash(answer, borders)
    and every i, color in colors { answer[i] == color }
}

// Tries each color on the next patch, and backs up when a later patch has none left.
fn complete_answer(colors: [Color], patch_count: Size, borders: [Border]) -> List<Color>? {
  proved require colors.size <= patch_count and has_no_clash(colors, borders)
  claim if result is some(answer) { answer.size == patch_count and has_no_clash(answer, borders) }
  claim if result is none {
    every answer: List<Color> { not completes(answer, colors, patch_count, borders) }
  }

  next = colors.size
  if next == patch_count { return colors }

  // Trying the rarest color first gives an answer that uses all four buckets about equally.
  choices = Color.all.sorted_by(choice => colors.count(used => used == choice))
  for tried, color in choices {
    invariant every answer: List<Color> {
      if completes(answer, colors, patch_count, borders) { not choices[..tried].has(answer[next]) }
    }

    if borders.any(border => border.second == next and colors[border.first] == color) { continue }
    if complete_answer(colors + [color], patch_count, borders) is some(answer) { return answer }
  }

  none
}
