import test_tabs { css, open_tab, wait }
import ./steps {
  after_one_lob, bare_first_wall, drawn_polygon, figures, forecast_line, line_up_a_win, lob,
  patch_colors, point_at,
}

with test_tabs

test "the keyboard alone picks a bucket, aims, stretches a streak and throws it" {
  tab = open_tab("/")
  tab.press("3")
  expect tab.attribute("Green", "aria-pressed") == "true"
  tab.key_down("up")
  for _ in 0..16 { tab.key_repeat("up") }
  tab.key_up("up")
  for _ in 0..8 { tab.press("shift+right") }
  tab.press("space")
  wait(1s)
  expect patch_colors(tab) == "none none green none green none"
}

test "holding Space throws just one balloon" {
  tab = open_tab("/")
  tab.press("left")
  tab.key_down("space")
  wait(1s)
  tab.key_repeat("space")
  wait(1s)
  expect tab.is_visible("9 balloons left")
}

test "holding Space on the winning throw doesn't skip the result" {
  set_time_limit(120s)
  tab = open_tab("/")
  line_up_a_win(tab)
  tab.focus(css("#scene"))
  tab.key_down("space")
  wait(1s)
  tab.key_repeat("space")
  tab.key_up("space")
  expect tab.is_visible("What a wall!")
}

test "however a game ends, its result stays until a key is pressed afresh" {
  set_time_limit(120s)
  (is_won, key) = (each(false, true), each("space", "enter"))
  tab = open_tab("/")
  if is_won {
    line_up_a_win(tab)
  } else {
    for _ in 0..9 { lob(tab, "Red", 150, 120) }
  }

  tab.press_in(css("#scene"), "space")
  tab.key_down(key)
  for _ in 0..5 {
    wait(250ms)
    tab.key_repeat(key)
  }

  tab.key_up(key)
  expect tab.is_visible(if is_won { "What a wall!" } else { "Out of balloons" })
  tab.press(key)
  expect tab.count(css(".verdict, .splash")) == 0
}

test "Space on a button presses it, and keys do nothing to the wall while the help is open" {
  tab = open_tab("/")
  tab.press("left")
  tab.press_in("How to play", "space")
  expect tab.is_visible("Corners don't count")
  tab.press("left")
  tab.press("space")
  wait(1s)
  expect not tab.is_visible("Corners don't count") and tab.is_visible("10 balloons left")
}

test "opening the help by its key drops the arrows' aim" {
  tab = open_tab("/")
  tab.press("right")
  expect forecast_line(tab) == "After this throw: 2 of 6 painted, 1 clash"
  tab.press("?")
  expect tab.is_visible("Corners don't count") and forecast_line(tab) == ""
  for key in ["escape", "space"] { tab.press(key) }
  wait(1s)
  expect tab.is_visible("0 used, 3 stars in 5")

  for key in ["right", "space"] { tab.press(key) }
  wait(1s)
  expect tab.is_visible("1 used, 3 stars in 5") and tab.texts(css("#clashes")) == ["1 clash"]
}

test "Escape calls off a drag" {
  tab = open_tab("/")
  point_at(tab, 300, 40)
  tab.pointer_down()
  tab.press("escape")
  point_at(tab, 500, 40)
  tab.pointer_up()
  wait(1s)
  expect figures(tab) == bare_first_wall
}

test "the arrows don't move a drag, and Space in the middle of one throws just one balloon" {
  tab = open_tab("/")
  point_at(tab, 150, 120)
  tab.pointer_down()
  outlined = drawn_polygon(tab, ".sight .rim")
  tab.press("right")
  tab.press("space")
  wait(1s)
  tab.pointer_up()
  wait(1s)
  expect drawn_polygon(tab, ".dry .body") == outlined
  expect figures(tab) == after_one_lob
}
