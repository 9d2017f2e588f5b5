import test_tabs { BrowserTab, css, open_tab, role, wait }
import ./steps {
  after_one_lob, bare_first_wall, figures, launch, line_up_a_win, lob, open_half_painted,
}

with test_tabs

fn wiping_controls() -> List<Text> { ["Start over", css("#wall-5"), "Surprise me"] }

fn bring_up(tab: BrowserTab, control: Str) {
  if control != "Start over" { tab.click("Choose a wall") }
}

test "a half-painted wall is wiped only by choosing to, and then stays bare" {
  set_time_limit(120s)
  tab = open_half_painted()
  tab.click("Start over")
  tab.press("escape")
  expect figures(tab) == after_one_lob

  tab.click("Choose a wall")
  tab.click(css("#wall-5"))
  tab.click("Keep painting")
  expect tab.is_visible("Wall 1 of 12: The Boathouse") and figures(tab) == after_one_lob

  tab.click("Start over")
  tab.click("Wipe it")
  expect figures(tab) == bare_first_wall
  tab.reload()
  expect figures(tab) == bare_first_wall
  tab.click("Start over")
  expect tab.count(css("dialog")) == 0
}

test "each control asks, with the focus on keeping, and does its own job after a yes" {
  set_time_limit(120s)
  tab = open_tab("/")
  for i, control in wiping_controls() {
    lob(tab, "Red", 150, 120)
    bring_up(tab, control)
    tab.click(control)
    expect tab.is_focused("Keep painting") and tab.count(css(".dry .splash")) == 1
    tab.click("Wipe it")
    expect tab.is_visible("{[10, 17, 22][i]} balloons left")
    expect tab.count(css(".splash, dialog")) == 0 and tab.stored(:local, "wall") is none
  }
}

test "a held key doesn't wipe, even if the focus moves to Wipe it" {
  set_time_limit(120s)
  key = each("enter", "space")
  tab = open_half_painted()
  for control in wiping_controls() {
    bring_up(tab, control)
    tab.focus(control)

    // Space presses a button only when it's let go.
    if key == "space" { tab.press(key) }
    tab.key_down(key)
    tab.key_repeat(key)
    tab.focus("Wipe it")
    tab.key_repeat(key)
    tab.key_up(key)
    tab.click("Keep painting")
    expect figures(tab) == after_one_lob
  }
}

test "a balloon that's in the air when the question comes still lands, and is kept" {
  set_time_limit(120s)
  tab = open_half_painted()
  launch(tab, 720, 100)
  tab.click("Start over")
  wait(1s)
  expect tab.is_visible("Wipe it")
  tab.reload()
  expect figures(tab) == "8 balloons left, 2 of 6 painted, 0 clashes"
}

test "a first balloon that lands while the gallery is open is protected too" {
  set_time_limit(120s)
  tab = open_tab("/")
  launch(tab, 150, 120)
  tab.click("Choose a wall")
  wait(1s)
  tab.click("Surprise me")
  expect tab.is_visible("Wipe it") and figures(tab) == after_one_lob
}

test "the question gives way to a result, and nothing is asked after that" {
  set_time_limit(120s)
  is_won = each(false, true)
  tab = open_tab("/")
  if is_won {
    line_up_a_win(tab)
  } else {
    for _ in 0..9 { lob(tab, "Red", 150, 120) }
  }

  launch(tab, 730, 400)
  tab.click("Start over")
  expect tab.is_visible("Wipe it")
  wait(1s)
  expect tab.is_visible(if is_won { "What a wall!" } else { "Out of balloons" })
  expect not tab.is_visible("Wipe it")
  tab.click(role(:button, "Start over"))
  expect figures(tab) == bare_first_wall
}
