import test_tabs { css, open_tab, wait }
import ./steps { figures, patch_colors, point_at }

with test_tabs

test "a double click throws one balloon" {
  tab = open_tab("/")
  point_at(tab, 150, 120)
  tab.double_click(css("#scene"))
  wait(2s)
  expect figures(tab) == "9 balloons left, 1 of 6 painted, 0 clashes"
}

test "a balloon paints nothing until it lands, and keeps the color that it was thrown with" {
  tab = open_tab("/")
  point_at(tab, 150, 120)
  tab.pointer_down()
  tab.pointer_up()
  tab.click("Green")
  expect tab.count(css("#flying .paint-red")) == 1
  expect patch_colors(tab) == "none none none none none none"
  wait(1s)
  expect tab.count(css("#flying")) == 0
  expect patch_colors(tab) == "red none none none none none"
}
