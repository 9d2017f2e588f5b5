import ./point { Point }
import ./samples

test "the panes of a window aren't neighbors across the middle" {
  pairs = find_borders(samples.window_panes()).map(border => (border.first, border.second))
  expect pairs == [(0, 1), (0, 2), (1, 3), (2, 3)]
}

test "two panes share just the edge between them" {
  panes = samples.window_panes()
  expect shared_edges(panes[0], panes[1]) == [Edge { from: Point(240, 0), to: Point(240, 240) }]
  expect shared_edges(panes[0], panes[3]).is_empty()
}

test "touching at two corners doesn't count either" {
  arch = Polygon { corners: [Point(0, 4), Point(2, 0), Point(4, 4), Point(2, 2)] }
  expect not are_neighbors(arch, Polygon.rectangle(0, 4, 4, 6))
}

test "a corner that's listed twice isn't an edge" {
  left = Polygon { corners: [Point(0, 0), Point(2, 2), Point(2, 2), Point(0, 4)] }
  right = Polygon { corners: [Point(4, 4), Point(2, 2), Point(2, 2), Point(4, 0)] }
  expect not are_neighbors(left, right)
}

expect find_borders([]).is_empty()
