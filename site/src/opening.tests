import test_tabs { BrowserTab, css, open_blank_tab, open_tab, role, wait }
import ./rules/level { tour }
import ./rules/solutions
import ./steps {
  after_one_lob, bare_first_wall, figures, forecast_line, launch, lob, open_with_scores,
  paint_first_wall, point_at, throw, wall_name,
}

with test_tabs

const wall_one = "Wall 1 of 12: The Boathouse"
const wall_seven = "Wall 7 of 12: The Tulip Market"
const bare_seven = "19 balloons left, 0 of 18 painted, 0 clashes"

fn forecast_in_middle(tab: BrowserTab) -> Text {
  point_at(tab, 420, 240)
  forecast_line(tab)
}

test "once the tour is over the page opens at a surprise, and each surprise is new" {
  all_won = tour.map(level => "[{level.seed},{level.par}]").join(",")
  tab = open_with_scores(`{"best":[` + all_won + `]}`)
  expect wall_name(tab).strip_prefix("Surprise Wall ")?.to_int() is some(0..=999_999)
  first = tab.attribute(css("#patch-0"), "d")
  tab.click("Choose a wall")
  tab.click("Surprise me")
  expect tab.attribute(css("#patch-0"), "d") != first
  expect figures(tab) == "22 balloons left, 0 of 20 painted, 0 clashes"
}

test "a link opens a wall of the tour, and a reload shows it again while it's bare" {
  tab = open_tab("/?wall=7")
  expect wall_name(tab) == wall_seven and figures(tab) == bare_seven
  expect forecast_in_middle(tab) == "After this throw: 4 of 18 painted, 5 clashes"
  tab.reload()
  expect wall_name(tab) == wall_seven

  tab.click("Start over")
  launch(tab, 420, 240)
  tab.reload()
  expect wall_name(tab) == wall_seven and figures(tab) == bare_seven
}

test "a link opens a surprise wall by its number" {
  (query, number, counts) = each(
    ("48213&from=chat", 48213, "5 of 20 painted, 6 clashes"),
    ("7#top", 7, "3 of 20 painted, 3 clashes"),
    ("0", 0, "5 of 20 painted, 6 clashes"),
    ("999999", 999_999, "4 of 20 painted, 4 clashes"),
  )

  tab = open_tab("/?surprise={query}")
  expect wall_name(tab) == "Surprise Wall {number}"
  expect tab.is_visible("22 balloons left") and tab.is_visible("0 used, 3 stars in 17")
  expect forecast_in_middle(tab) == "After this throw: {counts}"
}

test "a linked win is scored, and the link isn't followed again from the next wall" {
  set_time_limit(120s)
  tab = open_tab("/?wall=1")
  paint_first_wall(tab)
  expect tab.count(css(".verdict .earned")) == 2
  tab.click("Next wall")
  tab.reload()
  expect wall_name(tab) == "Wall 2 of 12: Baker's Yard"

  tab.visit("/?wall=1")
  expect figures(tab) == bare_first_wall
  tab.click("Choose a wall")
  expect tab.count(css("#wall-1 .earned")) == 2
}

test "winning the last wall by its link leads to a surprise, which drops the link" {
  set_time_limit(120s)
  tab = open_tab("/?wall=12")
  for (color, aim) in solutions.for_wall(12) { throw(tab, color, aim) }
  expect tab.count(css(".verdict .earned")) == 3
  expect tab.is_visible("You finished it with 24 balloons.")
  expect tab.texts(css(".verdict button")) == ["Paint it again", "Surprise wall"]
  tab.click("Surprise wall")
  expect wall_name(tab).starts_with("Surprise Wall ") and tab.address() == "/"
  expect figures(tab) == "22 balloons left, 0 of 20 painted, 0 clashes"
  tab.reload()
  expect wall_name(tab) == wall_one
}

test "going on by a card or Surprise me drops the link, and leaves an address with none alone" {
  control = each(css("#wall-5"), "Surprise me")
  for (opened, after) in [("/?from=chat&wall=7", "/"), ("/?from=chat#top", "/?from=chat#top")] {
    tab = open_tab(opened)
    tab.click("Choose a wall")
    tab.click(control)
    expect tab.address() == after
    tab.reload()
    expect wall_name(tab) == wall_one
  }
}

test "opening a link brings no paint, and changes no score" {
  scores = `{"best":[[1,5],[7,18]]}`
  tab = open_blank_tab()
  tab.store(:local, "scores", scores)
  for query in ["wall=7", "wall=7&best=1&used=1&throws=1", "wall=12", "surprise=7", "wall=0"] {
    tab.visit("/?{query}")
    expect tab.count(css(".splash")) == 0
    expect tab.stored_keys(:local) == ["scores"] and tab.stored(:local, "scores") == scores
  }
}

test "a link to the wall that's half painted goes back to its paint" {
  set_time_limit(120s)
  tab = open_tab("/?wall=1")
  lob(tab, "Red", 150, 120)
  tab.reload()
  for opened in [tab, open_tab("/?wall=1"), open_tab("/")] {
    expect figures(opened) == after_one_lob and opened.count(css("dialog")) == 0
  }

  // Neither answer to Start over is a move to another wall.
  tab.click("Start over")
  expect not tab.has_text(css("dialog"), "The link")
  for button in ["Keep painting", "Start over", "Wipe it"] { tab.click(button) }
  expect tab.address() == "/?wall=1"
}

fn open_link_over_paint() -> BrowserTab {
  tab = open_tab("/")
  lob(tab, "Red", 150, 120)
  tab.visit("/?wall=7")
  tab
}

test "a link to another wall asks first, until it's answered, and can be turned down" {
  set_time_limit(120s)
  tab = open_link_over_paint()
  tab.reload()
  expect tab.is_visible("The link that you opened leads to {wall_seven}.")
  expect tab.is_focused("Keep painting") and figures(open_tab("/")) == after_one_lob
  if each(true, false) { tab.click("Keep painting") } else { tab.press("escape") }
  expect figures(tab) == after_one_lob
  tab.reload()
  expect figures(tab) == after_one_lob and tab.count(css("dialog")) == 0
}

test "Wipe it follows the link" {
  set_time_limit(120s)
  tab = open_link_over_paint()
  tab.click("Wipe it")
  expect figures(tab) == bare_seven and tab.stored(:local, "wall") is none
  tab.reload()
  expect figures(tab) == bare_seven and tab.count(css("dialog")) == 0
}

test "a bare linked wall is shown again after another tab's landing, and leaves that wall kept" {
  set_time_limit(120s)
  (linked, other) = (open_tab("/?wall=7"), open_tab("/"))
  lob(other, "Red", 150, 120)
  for _ in 0..2 {
    linked.reload()
    expect figures(linked) == bare_seven and linked.count(css("dialog")) == 0
  }

  linked.click("Start over")
  expect figures(open_tab("/")) == after_one_lob
}

test "a tab that has left a bare linked wall is asked when it opens that link again" {
  set_time_limit(120s)
  tab = open_tab("/?wall=7")
  if each(true, false) {
    tab.visit("/")
  } else {
    tab.click("Choose a wall")
    tab.click(css("#wall-1"))
  }

  lob(tab, "Red", 150, 120)
  tab.visit("/?wall=7")
  expect tab.is_visible("Wipe it") and figures(tab) == after_one_lob
}

test "opening a link afresh asks about another tab's paint, though this tab had it bare" {
  set_time_limit(120s)
  (linked, other) = (open_tab("/?wall=7"), open_tab("/"))
  lob(other, "Red", 150, 120)
  linked.visit("/?wall=7")
  expect linked.is_visible("Wipe it")
  linked.reload()
  expect linked.is_visible("Wipe it") and figures(linked) == after_one_lob
}

test "a link is followed with storage full" {
  tab = open_blank_tab()
  tab.set_storage_full(true)
  tab.visit("/?wall=7")
  tab.reload()
  expect figures(tab) == bare_seven
}

fn says_bad(tab: BrowserTab) -> Bool {
  tab.texts(role(:alert)).has("That link doesn't lead to a wall")
}

test "a bad link opens the first wall, and says so" {
  set_time_limit(120s)
  numbers = ["wall=0", "wall=13", "wall=07", "wall=7.0", "wall=", "surprise=-1", "surprise=1000000"]
  others = ["surprise=99999999999999999999999", "wall=2&wall=3", "wall=2&surprise=5"]
  for query in numbers[..] + others {
    tab = open_tab("/?{query}")
    expect wall_name(tab) == wall_one and says_bad(tab)
  }

  plain = open_tab("/?from=chat")
  expect wall_name(plain) == wall_one and not says_bad(plain)
}

test "the words on a bad link stay until a throw, and a reload doesn't bring them back" {
  tab = open_tab("/?wall=13")
  for button in ["Blue", "Start over", "How to play", "Close"] { tab.click(button) }
  point_at(tab, 150, 120)
  wait(1m)
  expect says_bad(tab)
  launch(tab, 150, 120)
  expect not says_bad(tab)
  tab.reload()
  expect not says_bad(tab)
}

test "a bad link opens the kept wall without asking, and its words go with a change of walls" {
  set_time_limit(120s)
  tab = open_tab("/")
  lob(tab, "Red", 150, 120)
  tab.visit("/?wall=13")
  expect figures(tab) == after_one_lob and tab.count(css("dialog")) == 0
  for answer in ["Keep painting", "Wipe it"] {
    expect says_bad(tab)
    for control in ["Choose a wall", css("#wall-7"), answer] { tab.click(control) }
  }

  expect figures(tab) == bare_seven and not says_bad(tab)
}
