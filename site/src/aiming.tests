import math { pi }
import random
import test_tabs { BrowserTab, css, open_tab, wait }
import ./rules/color { Color }
import ./rules/level { tour }
import ./rules/point { Point }
import ./steps {
  bare_first_wall, begin_drag, drawn_polygon, figures, let_go, lob, patch_colors, point_at,
  press_at, tap_at,
}

with test_tabs

// This streak would run from patch 0 right across patch 2, and into patch 4.
fn begin_streak(tab: BrowserTab) { begin_drag(tab, Point(300, 40), Point(580, 40)) }

fn drawn_circle(tab: BrowserTab, selector: Str) -> (Point, F64) {
  circle = css(selector)
  [x, y, radius] = ["cx", "cy", "r"].filter_map(name => tab.attribute(circle, name)?.to_float())
    else panic("that isn't a circle")
  (Point(x, y), radius)
}

test "a drag makes a streak that drips, in just the shape that was outlined" {
  tab = open_tab("/")
  begin_streak(tab)
  expect tab.has_text(css("#hint"), "A glancing arc")
  outlined = drawn_polygon(tab, ".sight .rim")
  let_go(tab)
  expect drawn_polygon(tab, ".dry .body") == outlined
  expect tab.count(css(".dry .drip")) == 5
  expect patch_colors(tab) == "red none red none red none"

  streak = Aim(Point(300, 40), sweep: Point(280, 0))
  for i, drip in tour[0].next_splash(tour[0].new_game(), :red, streak).drips {
    selector = ".dry .drip:nth-of-type({i + 1})"
    expect drawn_polygon(tab, selector).corners[1].distance_to(drip.run.to) < 0.2
    expect tab.attribute(css(selector), "stroke-width")?.to_float() == 2.0 * drip.radius
  }
}

test "the paint that's drawn has the body and the droplets that are counted, oldest first" {
  tab = open_tab("/")
  var game = tour[0].new_game()
  for color in [Color.blue, Color.red] {
    lob(tab, color.label, 150, 120)
    game.land(tour[0].next_splash(game, color, Aim(Point(150, 120))))
  }

  for i, splash in game.splashes {
    layer = ".dry .splash:nth-child({i + 1}).paint-{splash.color.name}"
    body = drawn_polygon(tab, "{layer} .body")
    expect body.corners.size == splash.body.corners.size
    for j, corner in splash.body.corners { expect body.corners[j].distance_to(corner) < 0.2 }
    expect tab.count(css("{layer} circle")) == splash.droplets.size
    for j, droplet in splash.droplets {
      (center, radius) = drawn_circle(tab, "{layer} circle:nth-of-type({j + 1})")
      expect center.distance_to(droplet.center) < 0.2 and radius == droplet.radius
    }
  }
}

fn drawn_circles(tab: BrowserTab, group: Str) -> List<(Point, F64)> {
  count = tab.count(css("{group} circle"))
  List.filled_by(count, i => drawn_circle(tab, "{group} circle:nth-of-type({i + 1})"))
}

test "the outline shows a droplet that will color the next patch" {
  tab = open_tab("/")
  point_at(tab, 520, 400)
  patch = drawn_polygon(tab, "#patch-5")
  expect not drawn_polygon(tab, ".sight .rim").corners.any(corner => patch.contains(corner))
  expect drawn_circles(tab, ".sight").any(((center, radius)) => {
    patch.contains(center) or patch.distance_to_outline(center) < radius
  })

  lob(tab, "Red", 520, 400)
  expect figures(tab) == "9 balloons left, 2 of 6 painted, 1 clash"
}

fn drawn_drips(tab: BrowserTab, group: Str) -> List<(Text?, Text?)> {
  List.filled_by(tab.count(css("{group} .drip")), i => {
    drip = css("{group} .drip:nth-of-type({i + 1})")
    (tab.attribute(drip, "d"), tab.attribute(drip, "stroke-width"))
  })
}

test "each splash of a game has just the body, drips and droplets that were outlined" {
  set_time_limit(120s)
  tab = open_tab("/")
  tab.set_frame_rate(10)
  var rng = random.new(1)
  for _ in 0..10 {
    from = Point(840.0 * rng.float(), 480.0 * rng.float())
    begin_drag(tab, from, Point(840.0 * rng.float(), 480.0 * rng.float()))
    body = drawn_polygon(tab, ".sight .rim")
    (drips, droplets) = (drawn_drips(tab, ".sight"), drawn_circles(tab, ".sight"))
    let_go(tab)
    expect drawn_polygon(tab, ".wet .body") == body
    expect drawn_drips(tab, ".wet") == drips and drawn_circles(tab, ".wet") == droplets
    expect tab.count(css(".wet path, .wet circle")) == 1 + drips.size + 8
  }
}

test "starting over in the middle of a drag calls the throw off" {
  tab = open_tab("/")
  begin_streak(tab)
  tab.press_in("Start over", "enter")
  let_go(tab)
  expect figures(tab) == bare_first_wall
}

test "a click that wobbles is still a steep lob" {
  tab = open_tab("/")
  point_at(tab, 150, 120)
  outlined = drawn_polygon(tab, ".sight .rim")
  tab.pointer_down()
  point_at(tab, 158, 130)
  let_go(tab)
  expect drawn_polygon(tab, ".dry .body") == outlined
}

test "letting go over the quay keeps the balloon" {
  tab = open_tab("/")
  begin_streak(tab)
  point_at(tab, 400, 660)
  expect tab.is_visible("Let go here to keep the balloon.") and tab.count(css(".sight")) == 0
  let_go(tab)
  expect figures(tab) == bare_first_wall
}

test "a press beside the wall, or with the right button, throws nothing" {
  tab = open_tab("/")
  begin_drag(tab, Point(400, 580), Point(400, 300))
  let_go(tab)
  tab.right_click(css("#scene"))
  wait(1s)
  expect figures(tab) == bare_first_wall
}

test "pressing a button over the wall twice costs no balloon, but a later press there does" {
  set_time_limit(120s)
  is_touch = each(false, true)
  tab = open_tab("/")
  tab.resize(1280, 1000)
  tab.set_frame_rate(10)
  buttons: List<(Text, Text)> = [
    ("How to play", "Close"),
    ("Choose a wall", "Close"),
    ("Choose a wall", "Surprise me"),
    ("Choose a wall", css("#wall-2")),
  ]

  for (opener, button) in buttons {
    tab.click(opener)
    box = tab.bounding_box(button)
    press_at(tab, button, 20, 15, is_touch)

    // A hand doesn't come down twice on quite the same place.
    for thrown in [0, 1] {
      wait(200ms)
      press_at(tab, css("main"), box.x + 28.0, box.y + 15.0, is_touch)
      expect tab.is_visible("Throw") == (is_touch and thrown == 1)
      if tab.is_visible("Throw") { tab.tap("Throw") }
      wait(1s)
      expect tab.count(css(".dry .splash")) == thrown
    }

    tab.click("Start over")
    tab.click("Wipe it")
  }
}

test "a touch that's interrupted throws nothing" {
  tab = open_tab("/")
  tab.finger_down(css("#scene"), 150, 120)
  expect tab.count(css(".sight")) == 1
  tab.cancel_touch()
  wait(1s)
  expect figures(tab) == bare_first_wall and tab.count(css(".sight")) == 0
}

test "two fingers neither move a standing aim nor throw" {
  tab = open_tab("/")
  tap_at(tab, 150, 120)
  tab.finger_down(css("#scene"), 450, 350)
  tab.finger_down(css("#scene"), 720, 100, finger: 2)
  tab.finger_move(css("#scene"), 720, 400, finger: 2)
  tab.finger_up(finger: 2)
  wait(1s)
  expect figures(tab) == bare_first_wall
  tab.finger_up()
  tab.tap("Throw")
  wait(1s)
  expect patch_colors(tab) == "red none none none none none"
}

test "two fingers line up no aim, even if one of them is on a bucket" {
  is_wall_first = each(false, true)
  tab = open_tab("/")
  if is_wall_first { tab.finger_down(css("#scene"), 150, 120) }
  tab.finger_down("Blue", 20, 20, finger: 2)
  if not is_wall_first { tab.finger_down(css("#scene"), 150, 120) }
  tab.finger_up(finger: 2)
  tab.finger_up()
  expect tab.count(css(".sight")) == 0
  tap_at(tab, 150, 120)
  expect tab.count(css(".sight")) == 1
}

// How much of patch 0 lies under the one lob of this color, measured from the drawing alone.
fn drawn_share(tab: BrowserTab, color: Str) -> Text {
  patch = drawn_polygon(tab, "#patch-0")
  body = drawn_polygon(tab, ".dry .paint-{color} .body")
  var area = 0.0
  for x in 0..360 {
    for y in 0..360 {
      place = Point(F64(x) + 0.5, F64(y) + 0.5)
      if patch.contains(place) and body.contains(place) { area += 1.0 }
    }
  }

  for n in 1..=tab.count(css(".dry .paint-{color} circle")) {
    (center, radius) = drawn_circle(tab, ".dry .paint-{color} circle:nth-of-type({n})")
    if patch.contains(center) { area += pi * radius * radius }
  }

  "{(100.0 * area / patch.area()).to_fixed(0)}%"
}

test "the coverage that's shown is that of the paint that's drawn, with the leader first" {
  tab = open_tab("/")
  lob(tab, "Blue", 220, 120)
  lob(tab, "Red", 2, 2)
  point_at(tab, 100, 200)
  (blue, red) = (drawn_share(tab, "blue"), drawn_share(tab, "red"))
  expect tab.texts(css("#coverage span")) == ["{blue} leads", red]
  expect tab.name_of(css("#coverage span:first-child svg")) == "Blue"
  expect patch_colors(tab) == "blue none none none none none"
  point_at(tab, 720, 100)
  expect tab.is_visible("This patch is bare.")
}
