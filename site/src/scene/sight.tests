// The outline, and that the splash which lands is the one that it showed.
import random
import test_tabs { BrowserTab, css, open_tab }
import ../rules/aim { Aim }
import ../rules/level { tour }
import ../rules/point { Point }
import ../steps {
  begin_drag, begin_streak, drawn_circle, drawn_polygon, figures, let_go, lob, patch_colors,
  point_at,
}

with test_tabs

test "a drag makes a streak that drips, in just the shape that was outlined" {
  tab = open_tab("/")
  begin_streak(tab)
  expect tab.has_text(css("#hint"), "A glancing arc")
  outlined = drawn_polygon(tab, ".sight .rim")
  let_go(tab)
  expect drawn_polygon(tab, ".dry .body") == outlined
  expect tab.count(css(".dry .drip")) == 5
  expect patch_colors(tab) == "red none red none red none"

  streak = Aim(Point(300, 40), sweep: Point(280, 0))
  for i, drip in tour[0].next_splash(tour[0].new_game(), :red, streak).drips {
    selector = ".dry .drip:nth-of-type({i + 1})"
    expect drawn_polygon(tab, selector).corners[1].distance_to(drip.run.to) < 0.2
    expect tab.attribute(css(selector), "stroke-width")?.to_float() == 2.0 * drip.radius
  }
}

fn drawn_circles(tab: BrowserTab, group: Str) -> List<(Point, F64)> {
  count = tab.count(css("{group} circle"))
  List.filled_by(count, i => drawn_circle(tab, "{group} circle:nth-of-type({i + 1})"))
}

test "the outline shows a droplet that will color the next patch" {
  tab = open_tab("/")
  point_at(tab, 520, 400)
  patch = drawn_polygon(tab, "#patch-5")
  expect not drawn_polygon(tab, ".sight .rim").corners.any(corner => patch.contains(corner))
  expect drawn_circles(tab, ".sight").any(((center, radius)) => {
    patch.contains(center) or patch.distance_to_outline(center) < radius
  })

  lob(tab, "Red", 520, 400)
  expect figures(tab) == "9 balloons left, 2 of 6 painted, 1 clash"
}

fn drawn_drips(tab: BrowserTab, group: Str) -> List<(Text?, Text?)> {
  List.filled_by(tab.count(css("{group} .drip")), i => {
    drip = css("{group} .drip:nth-of-type({i + 1})")
    (tab.attribute(drip, "d"), tab.attribute(drip, "stroke-width"))
  })
}

test "each splash of a game has just the body, drips and droplets that were outlined" {
  set_time_limit(120s)
  tab = open_tab("/")
  tab.set_frame_rate(10)
  var rng = random.new(1)
  for _ in 0..10 {
    from = Point(840.0 * rng.float(), 480.0 * rng.float())
    begin_drag(tab, from, Point(840.0 * rng.float(), 480.0 * rng.float()))
    body = drawn_polygon(tab, ".sight .rim")
    (drips, droplets) = (drawn_drips(tab, ".sight"), drawn_circles(tab, ".sight"))
    let_go(tab)
    expect drawn_polygon(tab, ".wet .body") == body
    expect drawn_drips(tab, ".wet") == drips and drawn_circles(tab, ".wet") == droplets
    expect tab.count(css(".wet path, .wet circle")) == 1 + drips.size + 8
  }
}
