import math { pi }
import test_tabs { BrowserTab, css, open_tab }
import ../rules/point { Point }
import ../rules/polygon { Polygon }
import ../rules/quilt { PatchCount }
import ../rules/splash { Splash }
import ../steps { drawn_circle, drawn_polygon, lob, patch_colors, point_at, tally_at }

test "the coverage still shows when the arrows reach the wall's side" with test_tabs {
  tab = open_tab("/")
  for _ in 0..36 { tab.press("right") }
  expect tab.is_visible("This patch is bare.")
}

test "every aim is at the patch that's under it" (seed: Int, patch_count: PatchCount) {
  wall = quilt.generate(seed, patch_count)

  // These run right round the wall's sides, as well as across it.
  for x in 0..=840 by 60 {
    for y in 0..=480 by 60 {
      target = Point(F64(x), F64(y))
      expect patch_under(Aim(target), wall) is some(i)
        and (wall.patches[i].contains(target) or wall.patches[i].distance_to_outline(target) < 1e-6)
    }
  }
}

// How much of patch 0 lies under the one lob of this color, measured from the drawing alone.
fn drawn_share(tab: BrowserTab, color: Str) -> Text {
  patch = drawn_polygon(tab, "#patch-0")
  body = drawn_polygon(tab, ".dry .paint-{color} .body")
  var area = 0.0
  for x in 0..360 {
    for y in 0..360 {
      place = Point(F64(x) + 0.5, F64(y) + 0.5)
      if patch.contains(place) and body.contains(place) { area += 1.0 }
    }
  }

  for n in 1..=tab.count(css(".dry .paint-{color} circle")) {
    (center, radius) = drawn_circle(tab, ".dry .paint-{color} circle:nth-of-type({n})")
    if patch.contains(center) { area += pi * radius * radius }
  }

  "{(100.0 * area / patch.area()).to_fixed(0)}%"
}

test "the coverage that's shown is that of the paint that's drawn, with the leader first"
    with test_tabs {
  tab = open_tab("/")
  lob(tab, "Blue", 220, 120)
  lob(tab, "Red", 2, 2)
  point_at(tab, 100, 200)
  (blue, red) = (drawn_share(tab, "blue"), drawn_share(tab, "red"))
  expect tab.texts(css("#coverage span")) == ["{blue} leads", red]
  expect tab.name_of(css("#coverage span:first-child svg")) == "Blue"
  expect patch_colors(tab) == "blue none none none none none"
  point_at(tab, 720, 100)
  expect tab.is_visible("This patch is bare.")
}

test "a lead that's too small for the percents still leads" with test_tabs {
  tab = open_tab("/")
  lob(tab, "Blue", 90, 100)
  lob(tab, "Red", 240, 80)
  expect patch_colors(tab).starts_with("red ")
  expect tally_at(tab, 150, 200) == "Red 12% leads; Blue 12%"
}

test "in an exact tie, the patch's own color comes first and stays" with test_tabs {
  tab = open_tab("/")
  lob(tab, "Blue", 90, 100)
  lob(tab, "Red", 300, 135)
  expect patch_colors(tab).starts_with("blue ")
  expect tally_at(tab, 150, 200) == "Blue 12% stays, on a tie; Red 12%"
}

// The patch is a row of 200 spots, and each stroke runs from one spot up to another.
fn tally_after(strokes: [(Color, Int, Int)]) -> Text {
  var coat = Coat.bare(Polygon.rectangle(0, 0, 600, 3))
  for (color, from, to) in strokes {
    coat.receive(Splash.of_shape(color, Polygon.rectangle(F64(3 * from), 0, F64(3 * to), 3)))
  }

  coat.ranking().map(color => "{color.name} {entry_for(coat, color)}").join("; ")
}

expect tally_after([]) == ""
expect tally_after([(:green, 0, 1)]) == "green <1% leads"

expect tally_after([(:blue, 0, 200), (:red, 0, 20), (:yellow, 20, 110), (:green, 110, 200)])
  == "blue 0% stays, on a tie; yellow 45%; green 45%; red 10%"
