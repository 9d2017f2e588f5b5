import ./aim { Aim }

// The patch is a single row of ten spots.
fn bare_strip() -> Coat { Coat.bare(Polygon.rectangle(0, 0, 30, 3)) }

fn Coat.paint(edit self, color: Color, from: Int, to: Int) {
  @receive(Splash.of_shape(color, Polygon.rectangle(F64(from) * 3.0, 0, F64(to) * 3.0, 3)))
}

test "a miss leaves a patch bare, and one spot of paint colors it" {
  var coat = bare_strip()
  coat.paint(:red, 10, 20)
  expect coat.spots.size == 10 and coat.color is none
  coat.paint(:blue, 9, 20)
  expect coat.color == :blue and coat.coverage(:blue) == 1
}

test "a second color has to cover more than the first, and not just as much" {
  var coat = bare_strip()
  (first, second) = each((Color.red, Color.blue), (Color.blue, Color.red))
  coat.paint(first, 0, 3)
  coat.paint(second, 7, 10)
  expect coat.color == first
  coat.paint(second, 6, 7)
  expect coat.color == second
}

test "hiding the leader can hand the patch to a color that wasn't thrown" {
  var coat = bare_strip()
  coat.paint(:red, 0, 5)
  coat.paint(:green, 6, 10)
  coat.paint(:blue, 0, 2)
  expect Color.all.map(color => coat.coverage(color)) == [3, 0, 4, 2]
  expect coat.color == :green
}

test "a tie between two other colors leaves the color too, even when none of it shows" {
  var coat = bare_strip()
  coat.paint(:red, 0, 10)
  coat.paint(:green, 0, 5)
  coat.paint(:blue, 5, 10)
  expect coat.color == :red and coat.coverage(:red) == 0
}

test "the spots measure a patch's area closely" {
  triangle = Polygon { corners: [Point(10, 7), Point(200, 40), Point(61, 150)] }
  expect (F64(Coat.bare(triangle).spots.size) * 9.0 / triangle.area()).is_near(1.0, 0.01)
}

// The area that's counted for some paint, as a share of the area that it has.
fn counted_share(paint: Polygon) -> F64 {
  var coat = Coat.bare(paint)
  coat.receive(Splash.of_shape(:red, paint))
  F64(coat.coverage(:red)) * 9.0 / paint.area()
}

type Pull = Int where -280 <= it <= 280

test "a splash's body and each of its drips count for about their area" (
  across: Pull,
  down: Pull,
  balloon: Int,
) {
  splash = Splash(:red, Aim(Point(420, 240), sweep: Point(F64(across), F64(down))), balloon)
  expect 0.97 < counted_share(splash.body) < 1.03
  for drip in splash.drips {
    (top, bottom) = (drip.run.from, drip.run.to)
    strip = Polygon.rectangle(top.x - drip.radius, top.y, top.x + drip.radius, bottom.y)

    // The smallest drip has only about 25 spots.
    expect 0.85 < counted_share(strip) < 1.15
  }
}
