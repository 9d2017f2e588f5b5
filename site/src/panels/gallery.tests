import test_tabs { BrowserTab, css, open_blank_tab, open_tab }
import ../steps { figures, lob, paint_first_wall }

with test_tabs

fn open_with_scores(saved: Str) -> BrowserTab {
  tab = open_blank_tab()
  tab.store(:local, "scores", saved)
  tab.visit("/")
  tab
}

test "a win is remembered, and the page reopens at the next wall" {
  set_time_limit(120s)
  tab = open_tab("/")
  paint_first_wall(tab)
  tab.reload()
  expect tab.is_visible("Wall 2 of 12: Baker's Yard")
  tab.click("Choose a wall")
  expect tab.is_visible("2 of 36 stars")
}

test "the gallery shows each wall's stars, and gives away no unfinished wall's answer" {
  tab = open_with_scores(`{"best":[[1,5],[2,12],[4,11]]}`)
  expect tab.is_visible("Wall 3 of 12: The Ropewalk")
  tab.click("Choose a wall")
  expect [1, 2, 3, 4].map(n => tab.count(css("#wall-{n} .earned"))) == [3, 1, 0, 2]
  expect tab.is_visible("6 of 36 stars")
  expect [2, 3].map(n => tab.count(css("#wall-{n} .paint-none"))) == [0, 10]

  expect tab.texts(css("#wall-12 small")) == ["30 patches, 28 balloons"]
  tab.click(css("#wall-12"))
  expect figures(tab) == "28 balloons left, 0 of 30 painted, 0 clashes"
  expect tab.is_visible("3 stars in 25")
}

test "scores that can't be read count as none" {
  tab = open_with_scores(`{"best":[[1,-3]]}`)
  expect tab.is_visible("Wall 1 of 12: The Boathouse")
}

test "picking the wall that's half painted keeps its paint" {
  tab = open_tab("/")
  lob(tab, "Red", 150, 120)
  tab.click("Choose a wall")
  tab.click(css("#wall-1"))
  expect figures(tab) == "9 balloons left, 1 of 6 painted, 0 clashes"
}

test "once the tour is over the page opens at a surprise, and each surprise is new" {
  all_won = tour.map(level => "[{level.seed},{level.par}]").join(",")
  tab = open_with_scores(`{"best":[` + all_won + `]}`)
  expect tab.is_visible("A Surprise Wall")
  first = tab.attribute(css("#patch-0"), "d")
  tab.click("Choose a wall")
  tab.click("Surprise me")
  expect tab.attribute(css("#patch-0"), "d") != first
  expect figures(tab) == "22 balloons left, 0 of 20 painted, 0 clashes"
}
