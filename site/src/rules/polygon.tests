// An L, made of a 4 by 4 square without its top right quarter.
const ell = Polygon {
  corners: [Point(0, 0), Point(2, 0), Point(2, 2), Point(4, 2), Point(4, 4), Point(0, 4)],
}

test "an L has the measurements that were worked out by hand" {
  expect ell.area() == 12.0
  expect ell.bounds() == Bounds { left: 0, top: 0, right: 4, bottom: 4 }
  expect ell.center().distance_to(Point(5.0 / 3.0, 7.0 / 3.0)) < 1e-9
  expect ell.roundness().is_near(0.589, 0.001)
}

test "an L contains its arms, and not its notch" {
  expect ell.contains(Point(1, 1)) and ell.contains(Point(3, 3))
  expect not ell.contains(Point(3, 1))
}

test "a point that's level with a corner is on the right side of the outline" {
  expect ell.contains(Point(1, 2))
  expect not ell.contains(Point(-1, 2))
}

test "the distance to an outline is to the nearest edge or corner" {
  expect ell.distance_to_outline(Point(0.5, 3)) == 0.5
  expect ell.distance_to_outline(Point(7, 8)) == 5.0
}
