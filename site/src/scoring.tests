import test_tabs { css, open_tab, wait }
import ./rules/solutions
import ./rules/wall { Wall }
import ./steps { drawn_polygon, figures, lob, open_with_scores, paint_first_wall, point_at, throw }

with test_tabs

test "a win is remembered, and the page reopens at the next wall" {
  set_time_limit(120s)
  tab = open_tab("/")
  paint_first_wall(tab)
  tab.reload()
  expect tab.is_visible("Wall 2 of 12: Baker's Yard")
  tab.click("Choose a wall")
  expect tab.is_visible("2 of 36 stars")
}

test "painting a wall again keeps the better score" {
  set_time_limit(120s)
  tab = open_tab("/")
  for (color, aim) in solutions.for_wall(1) { throw(tab, color, aim) }
  expect tab.stored(:local, "scores") == `{"best":[[1,4]]}`
  tab.click("Paint it again")
  paint_first_wall(tab)
  expect tab.count(css(".verdict .earned")) == 2
  expect tab.stored(:local, "scores") == `{"best":[[1,4]]}`
}

test "two tabs that win at the same time both keep their scores" {
  set_time_limit(120s)
  players = [(open_tab("/"), 2), (open_tab("/"), 3)]
  for (tab, number) in players {
    tab.click("Choose a wall")
    tab.click(css("#wall-{number}"))
    var throws = solutions.for_wall(number)
    (last_color, last_lob) = throws.pop() else panic("a game has throws")
    for (color, aim) in throws { throw(tab, color, aim) }
    tab.click(last_color.label)
    point_at(tab, last_lob.target.x, last_lob.target.y)
  }

  for (tab, _) in players {
    tab.pointer_down()
    tab.pointer_up()
  }

  for (tab, _) in players { expect tab.count(css("#flying")) == 1 }
  wait(1s)
  for (tab, _) in players {
    tab.click("Choose a wall")
    expect [1, 2, 3].map(n => tab.count(css("#wall-{n} .earned"))) == [0, 3, 3]
  }
}

test "a wall can be won when the browser has no room for the score" {
  set_time_limit(120s)
  tab = open_tab("/")
  tab.set_storage_full(true)
  for (color, aim) in solutions.for_wall(1) { throw(tab, color, aim) }
  expect tab.is_visible("You finished it with 4 balloons.")
}

test "a surprise wall is won by the patches that it shows, and saves no score" {
  set_time_limit(120s)
  tab = open_tab("/")
  tab.click("Choose a wall")
  tab.click("Surprise me")
  patches = List.filled_by(20, i => drawn_polygon(tab, "#patch-{i}"))
  drawn = Wall.of_patches(patches) else panic("the wall that's drawn has no answer")
  for i, patch in patches {
    lob(tab, drawn.answer[i].label, patch.center().x, patch.center().y)
  }

  expect tab.is_visible("What a wall!")
  expect tab.stored(:local, "scores") is none
  tab.click("Surprise wall")
  expect drawn_polygon(tab, "#patch-0") != patches[0]
  expect figures(tab) == "22 balloons left, 0 of 20 painted, 0 clashes"
}

test "scores that can't be read count as none" {
  tab = open_with_scores(`{"best":[[1,-3]]}`)
  expect tab.is_visible("Wall 1 of 12: The Boathouse")
}
