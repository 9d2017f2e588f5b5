import test_tabs { css, open_tab, wait }
import ./rules/level { tour }
import ./rules/solutions
import ./steps {
  after_one_lob, bare_first_wall, figures, launch, lob, paint_first_wall, patch_colors, throw,
}

with test_tabs

test "a balloon paints nothing until it lands, and keeps the color that it was thrown with" {
  tab = open_tab("/")
  launch(tab, 150, 120)
  tab.click("Green")
  expect tab.count(css("#flying .paint-red")) == 1
  expect patch_colors(tab) == "none none none none none none"
  wait(1s)
  expect tab.count(css("#flying")) == 0
  expect patch_colors(tab) == "red none none none none none"
}

test "a balloon that's in the air when the tab is hidden lands once" {
  tab = open_tab("/")
  launch(tab, 150, 120)
  tab.hide()
  wait(1m)
  tab.show()
  wait(1s)
  expect figures(tab) == after_one_lob
  expect tab.count(css("#flying")) == 0
}

test "finishing a wall earns stars, stops the throwing, and leads to the next wall" {
  set_time_limit(120s)
  tab = open_tab("/")
  paint_first_wall(tab)
  expect tab.is_visible("You finished it with 6 balloons. Three stars takes 5.")
  expect tab.count(css(".verdict .earned")) == 2

  tab.click(css("#scene"))
  expect tab.count(css("#flying")) == 0
  wait(1s)
  expect patch_colors(tab) == "red blue blue yellow red green"

  tab.click("Next wall")
  expect tab.is_visible("Wall 2 of 12: Baker's Yard") and tab.count(css(".splash")) == 0
  expect figures(tab) == "12 balloons left, 0 of 8 painted, 0 clashes"
}

test "running out of balloons loses, and offers the wall's answer and another try" {
  set_time_limit(120s)
  tab = open_tab("/")
  for _ in 0..5 { lob(tab, "Red", 150, 120) }
  expect tab.has_text(css("#hint"), "Color every patch")
  lob(tab, "Red", 150, 120)
  expect tab.has_text(css("#hint"), "more bare patches than balloons")
  for _ in 0..3 { lob(tab, "Red", 150, 310) }
  expect tab.has_text(css("#hint"), "A flashing border")
  expect figures(tab) == "1 balloon left, 2 of 6 painted, 1 clash"
  lob(tab, "Red", 150, 310)
  expect tab.is_visible("You left 4 bare patches and 1 clash.")

  tab.click("Show an answer")
  expect patch_colors(tab) == tour[0].wall().answer.map(color => color.name).join(" ")
  expect tab.count(css(".clash, .splash")) == 0
  tab.click("Show my paint")
  expect patch_colors(tab) == "red red none none none none"

  tab.click("Show an answer")
  tab.click("Try again")
  expect patch_colors(tab) == "none none none none none none"
  expect figures(tab) == bare_first_wall
  tab.click("Choose a wall")
  expect tab.is_visible("0 of 36 stars")
}

test "a balloon that's in the air doesn't land on a wall that was started over" {
  tab = open_tab("/")
  tab.click(css("#scene"))
  expect tab.count(css("#flying")) == 1
  tab.click("Start over")
  wait(1s)
  expect figures(tab) == bare_first_wall
  lob(tab, "Red", 150, 120)
  expect figures(tab) == after_one_lob
}

test "a recorded game on a phone shows, after each throw, just what the rules say" {
  set_time_limit(120s)
  tab = open_tab("/")
  tab.resize(390, 760)
  tab.click("Choose a wall")
  tab.click(css("#wall-4"))
  var expected = tour[3].new_game()
  for (color, aim) in solutions.for_wall(4) {
    throw(tab, color, aim)
    expected.land(tour[3].next_splash(expected, color, aim))
    expect patch_colors(tab) == expected.coats.map(coat => coat.color?.name else "none").join(" ")
    expect tab.count(css(".clash")) == expected.clashes().size
    for clash in expected.clashes() {
      expect tab.count(css("#clash-{clash.first}-{clash.second}")) == 1
    }
  }

  expect tab.is_visible("You finished it with 7 balloons.")
  expect tab.count(css(".verdict .earned")) == 3
}

test "the page survives being used at random" {
  set_time_limit(120s)
  tab = open_tab("/")
  tab.run_random_steps(40)
  expect tab.count(css(".patch")) >= 6
}
