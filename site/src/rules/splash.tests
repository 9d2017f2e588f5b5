const middle = Point(420, 240)

fn proportions(splash: Splash) -> F64 {
  bounds = splash.body.bounds()
  (bounds.right - bounds.left) / (bounds.bottom - bounds.top)
}

test "a steep arc makes a round splash that doesn't drip" (balloon: Int) {
  splash = Splash(:red, Aim(middle), balloon)
  expect 0.75 < proportions(splash) < 1.33
  expect splash.drips.is_empty()
  for step in 0..12 {
    direction = Point.at_angle(F64(step) * tau / 12.0)
    expect splash.covers(middle + direction * 45.0)
    expect not splash.covers(middle + direction * 100.0)
  }
}

test "a glancing arc makes a long streak that drips" (balloon: Int) {
  splash = Splash(:red, Aim(middle, sweep: Point(-280, 0)), balloon)
  expect proportions(splash) > 3.5
  expect splash.covers(middle) and splash.covers(middle - Point(280, 0))
  expect not splash.covers(middle + Point(60, 0))
  expect splash.drips.size == 5
  for drip in splash.drips {
    expect splash.body.contains(drip.run.from) and splash.covers(drip.run.to)
    expect drip.run.to.x == drip.run.from.x and drip.run.to.y > drip.run.from.y + 40.0
  }
}

test "even a steep lob is lopsided" (balloon: Int) {
  reaches = Splash(:red, Aim(middle), balloon).body.corners.map(it => it.distance_to(middle))
  half = reaches.size / 2
  expect List.filled_by(half, i => reaches[i] - reaches[i + half]).any(gap => gap.abs() > 10.0)
}

// These go past the wall's sides and the longest sweep, as a player's hand can.
type Coordinate = Int where -100 <= it <= 940
type Pull = Int where -400 <= it <= 400
type Throw { x: Coordinate, y: Coordinate, across: Pull, down: Pull, balloon: Int }

fn Throw.aim(self) -> Aim {
  Aim(Point(F64(@x), F64(@y)), sweep: Point(F64(@across), F64(@down)))
}

test "a throw paints the whole line that it was aimed along" (throw: Throw) {
  aim = throw.aim()
  splash = Splash(:red, aim, throw.balloon)
  for step in 0..=20 {
    expect splash.covers(aim.target + aim.sweep * (F64(step) / 20.0))
  }
}

// A browser fills the points that an outline winds around, where the game counts crossings.
fn is_filled(corners: [Point], point: Point) -> Bool {
  var turned = 0.0
  for i, corner in corners {
    (a, b) = (corner - point, corners[(i + 1) % corners.size] - point)
    turned += (a.x * b.y - a.y * b.x).atan2(a.x * b.x + a.y * b.y)
  }

  turned.abs() > pi
}

fn is_within(radius: F64, offset: Point) -> Bool {
  offset.x * offset.x + offset.y * offset.y <= radius * radius
}

// Whether the splash's picture has paint here. This uses none of the game's geometry.
fn is_drawn(splash: Splash, point: Point) -> Bool {
  for drip in splash.drips {
    nearest = Point(drip.run.from.x, point.y.clamp(drip.run.from.y, drip.run.to.y))
    if is_within(drip.radius, point - nearest) { return true }
  }

  splash.droplets.any(droplet => is_within(droplet.radius, point - droplet.center))
    or is_filled(splash.body.corners, point)
}

// Points just inside a circle, and just outside it.
fn around(center: Point, radius: F64) -> List<Point> {
  [0.95, 1.05].flat_map(share => {
    List.filled_by(4, side => center + Point.at_angle(0.1 + F64(side) * pi / 2.0) * radius * share)
  })
}

test "a splash covers just what its picture does, up to the rim of each part" (throw: Throw) {
  splash = Splash(:red, throw.aim(), throw.balloon)
  var points = splash.body.corners.flat_map(corner => around(corner, 0.5)[..4])
  for droplet in splash.droplets { points += around(droplet.center, droplet.radius) }
  for drip in splash.drips {
    for share in [0.0, 0.7, 1.0] {
      points += around(drip.run.from.toward(drip.run.to, share), drip.radius)
    }
  }

  for point in points { expect splash.covers(point) == is_drawn(splash, point) }
}

// This takes none of the shortcuts that `covers` does.
fn covers_slowly(splash: Splash, point: Point) -> Bool {
  splash.body.contains(point)
    or splash.drips.any(drip => drip.run.distance_to(point) <= drip.radius)
    or splash.droplets.any(droplet => droplet.center.distance_to(point) <= droplet.radius)
}

test "the shortcuts change no answer, even level with a corner or right on a rim" (throw: Throw) {
  splash = Splash(:red, throw.aim(), throw.balloon)
  var points = splash.body.corners.flat_map(it => [it - Point(3, 0), it, it + Point(3, 0)])
  rims = splash.droplets.map(droplet => (droplet.center, droplet.radius))
    + splash.drips.map(drip => (drip.run.to, drip.radius))
  for (center, radius) in rims {
    for side in 0..4 {
      points.push(center + Point.at_angle(F64(side) * pi / 2.0) * radius)
    }
  }

  for point in points { expect splash.covers(point) == covers_slowly(splash, point) }
}

test "each balloon has its own shape, and keeps it" {
  expect Splash(:red, Aim(middle), 1) == Splash(:red, Aim(middle), 1)
  expect Splash(:red, Aim(middle), 1).body != Splash(:red, Aim(middle), 2).body
}

test "a streak that leaves by the top of the wall doesn't drip from the sky" {
  expect Splash(:red, Aim(Point(100, 0), sweep: Point(200, -150)), 1).drips.is_empty()
}

test "an aim stays on the wall, and its sweep has a limit" {
  aim = Aim(Point(-50, 900), sweep: Point(0, 560))
  expect (aim.target, aim.sweep, aim.glance()) == (Point(0, 480), Point(0, 280), 1.0)
}
