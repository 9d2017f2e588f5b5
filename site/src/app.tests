import test_tabs { css, open_tab }
import ./rules/level { tour }
import ./rules/point { Point }
import ./steps {
  after_one_lob, bare_first_wall, drawn_polygon, figures, lob, patch_colors, wall_name,
}

with test_tabs

test "the first wall is drawn with the patches that the rules use" {
  tab = open_tab("/")
  expect tab.count(css(".patch")) == 6
  for i, patch in tour[0].wall().patches {
    drawn = drawn_polygon(tab, "#patch-{i}")
    expect drawn.corners.size == patch.corners.size
    for j, corner in patch.corners { expect drawn.corners[j].distance_to(corner) < 0.1 }
  }
}

test "a lob colors the patch that it hits, and costs a balloon" {
  tab = open_tab("/")
  expect figures(tab) == bare_first_wall
  lob(tab, "Blue", 720, 100)
  expect patch_colors(tab) == "none none none none blue none"
  expect figures(tab) == after_one_lob
  expect tab.count(css(".rack .balloon")) == 10 and tab.count(css(".rack .spent")) == 1
  expect tab.count(css(".mural .emblem")) == 1 and tab.count(css("#emblem-4 .paint-blue")) == 1
  expect drawn_polygon(tab, ".dry .paint-blue .body").center().distance_to(Point(720, 100)) < 10.0

  emblem = tab.bounding_box(css("#emblem-4"))
  patch = tab.bounding_box(css("#patch-4"))
  expect 0.3 < (emblem.x - patch.x) / patch.width < 0.7
  expect 0.3 < (emblem.y - patch.y) / patch.height < 0.7
}

test "a border flashes while its two sides match" {
  tab = open_tab("/")
  lob(tab, "Red", 150, 310)
  expect patch_colors(tab) == "red red none none none none"
  expect figures(tab) == "9 balloons left, 2 of 6 painted, 1 clash"

  // That border runs from the left side of the wall to patch 3.
  flashing = drawn_polygon(tab, ".clash .lamp").bounds()
  expect (flashing.left, flashing.right.round()) == (0.0, 340.0)
  expect (flashing.top.round(), flashing.bottom.round()) == (242.0, 351.0)

  lob(tab, "Green", 150, 120)
  expect patch_colors(tab) == "green red none none none none"
  expect tab.count(css(".clash")) == 0
}

// This is the example in README.md. A player won't hit the very middle, so each is missed a little.
test "a lob at the middle of each patch wins the first wall with two stars" {
  set_time_limit(120s)
  miss = each(Point(0, 0), Point(-25, -25), Point(25, -25), Point(-25, 25), Point(25, 25))
  tab = open_tab("/?wall=1")
  expect wall_name(tab) == "Wall 1 of 12: The Boathouse" and figures(tab) == bare_first_wall
  for i, bucket in ["Red", "Blue", "Blue", "Yellow", "Red", "Green"] {
    place = drawn_polygon(tab, "#patch-{i}").center() + miss
    lob(tab, bucket, place.x, place.y)
  }

  expect tab.is_visible("What a wall!") and tab.count(css(".verdict .earned")) == 2
  expect tab.is_visible("You finished it with 6 balloons. Three stars takes 5.")
}
