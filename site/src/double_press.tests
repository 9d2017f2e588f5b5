// Quick double clicks and taps. Slow ones are in test/double_press.mjs.
import test_tabs { css, open_tab, wait }
import ./steps {
  after_one_lob, bare_first_wall, drag_finger, figures, has_no_aim, open_half_painted, open_phone,
  patch_colors, point_at, press_at,
}

with test_tabs

test "a double click throws one balloon" {
  tab = open_tab("/")
  point_at(tab, 150, 120)
  tab.double_click(css("#scene"))
  wait(2s)
  expect figures(tab) == after_one_lob
}

test "a double tap on Throw throws a streak once" {
  tab = open_phone()
  drag_finger(tab, Point(100, 120), Point(220, 120))
  drag_finger(tab, Point(300, 580), Point(500, 580))
  tab.tap("Blue")
  button = tab.bounding_box("Throw")
  for _ in 0..2 {
    press_at(tab, css("main"), button.x + 20.0, button.y + 20.0, true)
  }

  wait(2s)
  expect patch_colors(tab) == "blue none blue none none none"
  expect tab.is_visible("9 balloons left") and has_no_aim(tab)
}

test "pressing a button over the wall twice costs no balloon, but a later press there does" {
  set_time_limit(120s)
  is_touch = each(false, true)
  tab = open_tab("/")
  tab.resize(1280, 1000)
  tab.set_frame_rate(10)
  buttons: List<(Text, Text)> = [
    ("How to play", "Close"),
    ("Choose a wall", "Close"),
    ("Choose a wall", "Surprise me"),
    ("Choose a wall", css("#wall-2")),
  ]

  for (opener, button) in buttons {
    tab.click(opener)
    box = tab.bounding_box(button)
    press_at(tab, button, 20, 15, is_touch)

    // A hand doesn't come down twice on quite the same place.
    for thrown in [0, 1] {
      wait(200ms)
      press_at(tab, css("main"), box.x + 28.0, box.y + 15.0, is_touch)
      expect tab.is_visible("Throw") == (is_touch and thrown == 1)
      if tab.is_visible("Throw") { tab.tap("Throw") }
      wait(1s)
      expect tab.count(css(".dry .splash")) == thrown
    }

    tab.click("Start over")
    tab.click("Wipe it")
  }
}

test "a double click on a wall's card opens that wall, and throws nothing at it" {
  tab = open_tab("/")
  tab.click("Choose a wall")
  tab.point_at(css("#wall-6"), 50, 50)
  tab.double_click(css("#wall-6"))
  wait(1s)
  expect figures(tab) == "18 balloons left, 0 of 16 painted, 0 clashes"
}

test "a double click or tap on a card that lies under Wipe it doesn't wipe" {
  set_time_limit(120s)
  is_touch = each(false, true)
  tab = open_half_painted()
  tab.click("Start over")
  box = tab.bounding_box("Wipe it")
  tab.press("escape")
  tab.click("Choose a wall")
  gallery = tab.bounding_box(css("dialog"))
  press_at(tab, css("dialog"), box.x + 30.0 - gallery.x, box.y + 15.0 - gallery.y, is_touch)
  wait(300ms)
  press_at(tab, "Wipe it", 34, 15, is_touch)
  wait(1s)
  expect tab.is_visible("Wipe it") and figures(tab) == after_one_lob
  if is_touch { tab.tap("Wipe it") } else { tab.press_in("Wipe it", "enter") }
  expect tab.is_visible("Wall 6 of 12: Cooper's Lock")
}

test "a double click on either answer throws nothing at the wall behind it" {
  set_time_limit(120s)
  tab = open_half_painted()
  for (answer, expected) in [("Keep painting", after_one_lob), ("Wipe it", bare_first_wall)] {
    tab.click("Start over")
    tab.double_click(answer)
    wait(1s)
    expect figures(tab) == expected
  }
}
