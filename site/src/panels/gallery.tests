import test_tabs { BrowserTab, css, open_blank_tab, open_tab, wait }
import ../rules/solutions
import ../rules/wall { Wall }
import ../steps {
  after_one_lob, drawn_polygon, figures, lob, paint_first_wall, point_at, throw, wall_name,
}

with test_tabs

fn open_with_scores(saved: Str) -> BrowserTab {
  tab = open_blank_tab()
  tab.store(:local, "scores", saved)
  tab.visit("/")
  tab
}

test "a win is remembered, and the page reopens at the next wall" {
  set_time_limit(120s)
  tab = open_tab("/")
  paint_first_wall(tab)
  tab.reload()
  expect tab.is_visible("Wall 2 of 12: Baker's Yard")
  tab.click("Choose a wall")
  expect tab.is_visible("2 of 36 stars")
}

test "painting a wall again keeps the better score" {
  set_time_limit(120s)
  tab = open_tab("/")
  for (color, aim) in solutions.for_wall(1) { throw(tab, color, aim) }
  expect tab.stored(:local, "scores") == `{"best":[[1,4]]}`
  tab.click("Paint it again")
  paint_first_wall(tab)
  expect tab.count(css(".verdict .earned")) == 2
  expect tab.stored(:local, "scores") == `{"best":[[1,4]]}`
}

test "two tabs that win at the same time both keep their scores" {
  set_time_limit(120s)
  players = [(open_tab("/"), 2), (open_tab("/"), 3)]
  for (tab, number) in players {
    tab.click("Choose a wall")
    tab.click(css("#wall-{number}"))
    var throws = solutions.for_wall(number)
    (last_color, last_lob) = throws.pop() else panic("a game has throws")
    for (color, aim) in throws { throw(tab, color, aim) }
    tab.click(last_color.label)
    point_at(tab, last_lob.target.x, last_lob.target.y)
  }

  for (tab, _) in players {
    tab.pointer_down()
    tab.pointer_up()
  }

  for (tab, _) in players { expect tab.count(css("#flying")) == 1 }
  wait(1s)
  for (tab, _) in players {
    tab.click("Choose a wall")
    expect [1, 2, 3].map(n => tab.count(css("#wall-{n} .earned"))) == [0, 3, 3]
  }
}

test "a wall can be won when the browser has no room for the score" {
  set_time_limit(120s)
  tab = open_tab("/")
  tab.set_storage_full(true)
  for (color, aim) in solutions.for_wall(1) { throw(tab, color, aim) }
  expect tab.is_visible("You finished it with 4 balloons.")
}

test "a surprise wall is won by the patches that it shows, and saves no score" {
  set_time_limit(120s)
  tab = open_tab("/")
  tab.click("Choose a wall")
  tab.click("Surprise me")
  patches = List.filled_by(20, i => drawn_polygon(tab, "#patch-{i}"))
  drawn = Wall.of_patches(patches) else panic("the wall that's drawn has no answer")
  for i, patch in patches {
    lob(tab, drawn.answer[i].label, patch.center().x, patch.center().y)
  }

  expect tab.is_visible("What a wall!")
  expect tab.stored(:local, "scores") is none
  tab.click("Surprise wall")
  expect drawn_polygon(tab, "#patch-0") != patches[0]
  expect figures(tab) == "22 balloons left, 0 of 20 painted, 0 clashes"
}

test "the gallery shows each wall's stars, and gives away no unfinished wall's answer" {
  tab = open_with_scores(`{"best":[[1,5],[2,12],[4,11]]}`)
  expect tab.is_visible("Wall 3 of 12: The Ropewalk")
  tab.click("Choose a wall")
  expect [1, 2, 3, 4].map(n => tab.count(css("#wall-{n} .earned"))) == [3, 1, 0, 2]
  expect tab.is_visible("6 of 36 stars")
  expect [2, 3].map(n => tab.count(css("#wall-{n} .paint-none"))) == [0, 10]

  expect tab.texts(css("#wall-12 small")) == ["30 patches, 28 balloons"]
  tab.click(css("#wall-12"))
  expect figures(tab) == "28 balloons left, 0 of 30 painted, 0 clashes"
  expect tab.is_visible("0 used, 3 stars in 25")
}

test "scores that can't be read count as none" {
  tab = open_with_scores(`{"best":[[1,-3]]}`)
  expect tab.is_visible("Wall 1 of 12: The Boathouse")
}

test "picking the wall that's half painted keeps its paint" {
  tab = open_tab("/")
  lob(tab, "Red", 150, 120)
  tab.click("Choose a wall")
  tab.click(css("#wall-1"))
  expect figures(tab) == after_one_lob
}

test "picking the wall that has just been won starts it bare, and keeps its score" {
  set_time_limit(120s)
  tab = open_tab("/")
  paint_first_wall(tab)
  tab.click("Choose a wall")
  tab.click(css("#wall-1"))
  expect tab.count(css("dialog, .splash")) == 0 and tab.is_visible("0 used, 3 stars in 5")
  expect wall_name(tab) == "Wall 1 of 12: The Boathouse"
  tab.click("Choose a wall")
  expect tab.is_visible("2 of 36 stars")
}

test "a double click on a wall's card opens that wall, and throws nothing at it" {
  tab = open_tab("/")
  tab.click("Choose a wall")
  tab.point_at(css("#wall-6"), 50, 50)
  tab.double_click(css("#wall-6"))
  wait(1s)
  expect figures(tab) == "18 balloons left, 0 of 16 painted, 0 clashes"
}

test "once the tour is over the page opens at a surprise, and each surprise is new" {
  all_won = tour.map(level => "[{level.seed},{level.par}]").join(",")
  tab = open_with_scores(`{"best":[` + all_won + `]}`)
  expect wall_name(tab).strip_prefix("Surprise Wall ")?.to_int() is some(0..=999_999)
  first = tab.attribute(css("#patch-0"), "d")
  tab.click("Choose a wall")
  tab.click("Surprise me")
  expect tab.attribute(css("#patch-0"), "d") != first
  expect figures(tab) == "22 balloons left, 0 of 20 painted, 0 clashes"
}
