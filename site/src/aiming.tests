import test_tabs { css, open_tab, wait }
import ./rules/point { Point }
import ./steps {
  bare_first_wall, begin_drag, begin_streak, drawn_polygon, figures, let_go, patch_colors, point_at,
  tap_at,
}

with test_tabs

test "starting over in the middle of a drag calls the throw off" {
  tab = open_tab("/")
  begin_streak(tab)
  tab.press_in("Start over", "enter")
  let_go(tab)
  expect figures(tab) == bare_first_wall
}

test "a click that wobbles is still a steep lob" {
  tab = open_tab("/")
  point_at(tab, 150, 120)
  outlined = drawn_polygon(tab, ".sight .rim")
  tab.pointer_down()
  point_at(tab, 158, 130)
  let_go(tab)
  expect drawn_polygon(tab, ".dry .body") == outlined
}

test "letting go over the quay keeps the balloon" {
  tab = open_tab("/")
  begin_streak(tab)
  point_at(tab, 400, 660)
  expect tab.is_visible("Let go here to keep the balloon.") and tab.count(css(".sight")) == 0
  let_go(tab)
  expect figures(tab) == bare_first_wall
}

test "a press beside the wall, or with the right button, throws nothing" {
  tab = open_tab("/")
  begin_drag(tab, Point(400, 580), Point(400, 300))
  let_go(tab)
  tab.right_click(css("#scene"))
  wait(1s)
  expect figures(tab) == bare_first_wall
}

test "a touch that's interrupted throws nothing" {
  tab = open_tab("/")
  tab.finger_down(css("#scene"), 150, 120)
  expect tab.count(css(".sight")) == 1
  tab.cancel_touch()
  wait(1s)
  expect figures(tab) == bare_first_wall and tab.count(css(".sight")) == 0
}

test "two fingers neither move a standing aim nor throw" {
  tab = open_tab("/")
  tap_at(tab, 150, 120)
  tab.finger_down(css("#scene"), 450, 350)
  tab.finger_down(css("#scene"), 720, 100, finger: 2)
  tab.finger_move(css("#scene"), 720, 400, finger: 2)
  tab.finger_up(finger: 2)
  wait(1s)
  expect figures(tab) == bare_first_wall
  tab.finger_up()
  tab.tap("Throw")
  wait(1s)
  expect patch_colors(tab) == "red none none none none none"
}

test "two fingers line up no aim, even if one of them is on a bucket" {
  is_wall_first = each(false, true)
  tab = open_tab("/")
  if is_wall_first { tab.finger_down(css("#scene"), 150, 120) }
  tab.finger_down("Blue", 20, 20, finger: 2)
  if not is_wall_first { tab.finger_down(css("#scene"), 150, 120) }
  tab.finger_up(finger: 2)
  tab.finger_up()
  expect tab.count(css(".sight")) == 0
  tap_at(tab, 150, 120)
  expect tab.count(css(".sight")) == 1
}
