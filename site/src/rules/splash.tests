const middle = Point(420, 240)

fn proportions(splash: Splash) -> F64 {
  bounds = splash.body.bounds()
  (bounds.right - bounds.left) / (bounds.bottom - bounds.top)
}

test "a steep arc makes a round splash that doesn't drip" (balloon: Int) {
  splash = Splash(:red, Aim(middle), balloon)
  expect 0.75 < proportions(splash) < 1.33
  expect splash.drips.is_empty()
  for step in 0..12 {
    direction = Point.at_angle(F64(step) * tau / 12.0)
    expect splash.covers(middle + direction * 45.0)
    expect not splash.covers(middle + direction * 100.0)
  }
}

test "a glancing arc makes a long streak that drips" (balloon: Int) {
  splash = Splash(:red, Aim(middle, sweep: Point(-280, 0)), balloon)
  expect proportions(splash) > 3.5
  expect splash.covers(middle) and splash.covers(middle - Point(280, 0))
  expect not splash.covers(middle + Point(60, 0))
  expect splash.drips.size == 5
  for drip in splash.drips {
    expect splash.body.contains(drip.run.from) and splash.covers(drip.run.to)
    expect drip.run.to.x == drip.run.from.x and drip.run.to.y > drip.run.from.y + 40.0
  }
}

test "each balloon has its own shape, and keeps it" {
  expect Splash(:red, Aim(middle), 1) == Splash(:red, Aim(middle), 1)
  expect Splash(:red, Aim(middle), 1).body != Splash(:red, Aim(middle), 2).body
}

test "a streak that leaves by the top of the wall doesn't drip from the sky" {
  expect Splash(:red, Aim(Point(100, 0), sweep: Point(200, -150)), 1).drips.is_empty()
}

test "an aim stays on the wall, and its sweep has a limit" {
  aim = Aim(Point(-50, 900), sweep: Point(0, 560))
  expect (aim.target, aim.sweep, aim.glance()) == (Point(0, 480), Point(0, 280), 1.0)
}
