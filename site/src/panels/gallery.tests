import test_tabs { css, open_tab }
import ../steps { after_one_lob, figures, lob, open_with_scores, paint_first_wall, wall_name }

with test_tabs

test "the gallery shows each wall's stars, and gives away no unfinished wall's answer" {
  tab = open_with_scores(`{"best":[[1,5],[2,12],[4,11]]}`)
  expect tab.is_visible("Wall 3 of 12: The Ropewalk")
  tab.click("Choose a wall")
  expect [1, 2, 3, 4].map(n => tab.count(css("#wall-{n} .earned"))) == [3, 1, 0, 2]
  expect tab.is_visible("6 of 36 stars")
  expect [2, 3].map(n => tab.count(css("#wall-{n} .paint-none"))) == [0, 10]

  expect tab.texts(css("#wall-12 small")) == ["30 patches, 28 balloons"]
  tab.click(css("#wall-12"))
  expect figures(tab) == "28 balloons left, 0 of 30 painted, 0 clashes"
  expect tab.is_visible("0 used, 3 stars in 25")
}

test "picking the wall that's half painted keeps its paint" {
  tab = open_tab("/")
  lob(tab, "Red", 150, 120)
  tab.click("Choose a wall")
  tab.click(css("#wall-1"))
  expect figures(tab) == after_one_lob
}

test "picking the wall that has just been won starts it bare, and keeps its score" {
  set_time_limit(120s)
  tab = open_tab("/")
  paint_first_wall(tab)
  tab.click("Choose a wall")
  tab.click(css("#wall-1"))
  expect tab.count(css("dialog, .splash")) == 0 and tab.is_visible("0 used, 3 stars in 5")
  expect wall_name(tab) == "Wall 1 of 12: The Boathouse"
  tab.click("Choose a wall")
  expect tab.is_visible("2 of 36 stars")
}
