// Lining a throw up by finger.
import test_tabs { BrowserTab, css, wait }
import ./rules/aim { Aim }
import ./rules/level { tour }
import ./rules/point { Point }
import ./steps {
  bare_first_wall, begin_drag, drag_finger, drawn_polygon, figures, forecast_line, has_no_aim,
  line_up_a_win, lob, marks, open_phone, patch_colors, point_at, press_at, tap_at,
}

with test_tabs

fn stands(tab: BrowserTab) -> Bool {
  tab.is_visible("Throw") and tab.is_visible("Call it off") and tab.count(css(".sight")) == 1
}

test "a tap replaces a standing aim, which survives turning the phone and can be called off" {
  tab = open_phone()
  tap_at(tab, 150, 120)
  expect marks(tab) == "0 red"
  tap_at(tab, 450, 350)
  expect marks(tab) == "3 red"
  tab.resize(640, 360)
  expect stands(tab) and marks(tab) == "3 red"
  tab.tap("Call it off")
  expect has_no_aim(tab)

  tap_at(tab, 150, 120)
  tab.tap("Start over")
  wait(1s)
  expect tab.count(css("dialog")) == 0 and has_no_aim(tab) and figures(tab) == bare_first_wall
  expect tab.stored_keys(:local).is_empty()
}

test "Throw or Space throws what was outlined, with the bucket that's now picked, just once" {
  uses_space = each(false, true)
  tab = open_phone()
  drag_finger(tab, Point(200, 120), Point(320, 120))
  tab.tap("Blue")
  wait(1s)
  expect stands(tab)
    and marks(tab) == "0 blue, 2 blue, clash-0-2"
    and figures(tab) == bare_first_wall
  outlined = drawn_polygon(tab, ".sight .rim")

  button = tab.bounding_box("Throw")
  for _ in 0..2 {
    if uses_space {
      tab.press("space")
    } else {
      press_at(tab, css("main"), button.x + 20.0, button.y + 20.0, true)
    }

    wait(1s)
  }

  expect drawn_polygon(tab, ".dry .paint-blue .body") == outlined and has_no_aim(tab)
  expect figures(tab) == "9 balloons left, 2 of 6 painted, 1 clash"
}

test "lifting a finger over the quay leaves no aim, not even the one that stood before" {
  tab = open_phone()
  tap_at(tab, 450, 350)
  drag_finger(tab, Point(150, 120), Point(150, 660))
  wait(1s)
  expect has_no_aim(tab) and figures(tab) == bare_first_wall
}

test "an aim that's lined up during a flight waits for the landing" {
  tab = open_phone()
  tap_at(tab, 150, 120)
  tab.tap("Throw")
  tap_at(tab, 720, 100)
  expect tab.is_disabled("Throw") and forecast_line(tab) == ""
  tab.press("space")
  wait(2s)
  expect stands(tab) and marks(tab) == "4 red" and tab.is_visible("9 balloons left")
  tab.tap("Throw")
  wait(1s)
  expect patch_colors(tab) == "red none none none red none"
}

test "Esc, each dialog and a reload drop a standing aim" {
  set_time_limit(120s)
  tab = open_phone()
  lob(tab, "Red", 150, 120)
  point_at(tab, 400, 580)
  for way in ["escape", "reload", "How to play", "Choose a wall", "Start over"] {
    tap_at(tab, 720, 100)
    expect stands(tab)
    match way {
      "escape" => tab.press(way)
      "reload" => tab.reload()
      else => tab.tap(way)
    }

    expect has_no_aim(tab)
    tab.press("escape")
    wait(1s)
    expect has_no_aim(tab) and tab.is_visible("9 balloons left")
  }
}

test "the game's end drops an aim that stands or is being made, and no more can be" {
  set_time_limit(120s)
  is_lifted = each(false, true)
  tab = open_phone()
  line_up_a_win(tab)
  tap_at(tab, 730, 400)
  tab.tap("Throw")
  tab.finger_down(css("#scene"), 150, 120)
  if is_lifted { tab.finger_up() }
  wait(1s)
  if not is_lifted { tab.finger_up() }
  expect tab.is_visible("What a wall!") and has_no_aim(tab)
  tap_at(tab, 150, 120)
  expect has_no_aim(tab)
}

test "a standing aim survives the sky, an interrupted touch, and a mouse that passes over" {
  tab = open_phone()
  tap_at(tab, 450, 350)
  tap_at(tab, 400, -30)
  tab.finger_down(css("#scene"), 150, 120)
  expect marks(tab) == "0 red"
  tab.cancel_touch()
  point_at(tab, 720, 100)
  tab.hover("Blue")
  expect stands(tab) and marks(tab) == "3 red"

  // A mouse's click throws where it points, as ever.
  lob(tab, "Blue", 720, 100)
  expect patch_colors(tab) == "none none none none blue none" and not tab.is_visible("Throw")
}

test "the arrows move a standing aim, and Space on Call it off doesn't throw it" {
  tab = open_phone()
  tap_at(tab, 450, 80)
  for _ in 0..24 { tab.press("right") }
  expect stands(tab) and marks(tab) == "4 red"
  tab.press_in("Call it off", "space")
  wait(1s)
  expect has_no_aim(tab) and figures(tab) == bare_first_wall
}

// The outline has to be that of the first balloon, thrown along this line.
fn expect_streak(tab: BrowserTab, from: Point, to: Point) {
  splash = tour[0].next_splash(tour[0].new_game(), :red, Aim(from, sweep: to - from))
  for i, corner in drawn_polygon(tab, ".sight .rim").corners {
    expect corner.distance_to(splash.body.corners[i]) < 0.2
  }
}

test "a drag on the canal slides a streak half as far, and Throw throws it there" {
  tab = open_phone()
  drag_finger(tab, Point(100, 120), Point(220, 120))
  wait(1s)
  expect figures(tab) == bare_first_wall
  expect forecast_line(tab) == "After this throw: 1 of 6 painted, 0 clashes"
  drag_finger(tab, Point(300, 580), Point(500, 580))
  expect_streak(tab, Point(200, 120), Point(320, 120))
  expect forecast_line(tab) == "After this throw: 2 of 6 painted, 1 clash"

  tab.tap("Blue")
  tab.tap("Throw")
  wait(1s)
  expect patch_colors(tab) == "blue none blue none none none"
  expect tab.is_visible("9 balloons left") and has_no_aim(tab)
}

test "a slide may begin anywhere below the wall, and end anywhere" {
  tab = open_phone()
  drag_finger(tab, Point(100, 120), Point(220, 160))

  // These begin on the forecast's line, on the quay's edge, and on the hint at the window's foot.
  drag_finger(tab, Point(400, 500), Point(440, 660))
  expect_streak(tab, Point(120, 200), Point(240, 240))
  drag_finger(tab, Point(400, 660), Point(400, 400))
  expect_streak(tab, Point(120, 70), Point(240, 110))
  drag_finger(tab, Point(400, 1180), Point(600, 1180))
  expect_streak(tab, Point(220, 70), Point(340, 110))
  expect stands(tab) and figures(tab) == bare_first_wall
}

test "a slide stops at the wall's edge, leaves it as the finger turns, and can be interrupted" {
  tab = open_phone()
  drag_finger(tab, Point(100, 60), Point(220, 100))
  tab.finger_down(css("#scene"), 600, 600)
  tab.finger_move(css("#scene"), 100, 300)
  expect_streak(tab, Point(0, 0), Point(120, 40))
  tab.finger_move(css("#scene"), 160, 340)
  tab.cancel_touch()
  expect_streak(tab, Point(30, 20), Point(150, 60))
  expect stands(tab)
}

test "a pinch that begins as a slide leaves the aim where it stood" {
  tab = open_phone()
  drag_finger(tab, Point(100, 120), Point(220, 120))
  tab.finger_down(css("#scene"), 300, 580)
  tab.finger_move(css("#scene"), 200, 580)
  expect_streak(tab, Point(50, 120), Point(170, 120))
  tab.finger_down(css("#scene"), 500, 580, finger: 2)
  tab.finger_move(css("#scene"), 100, 580)
  tab.finger_up(finger: 2)
  tab.finger_up()
  expect_streak(tab, Point(100, 120), Point(220, 120))
  expect stands(tab)
}

test "nothing slides with no aim standing, for a mouse, or for a second finger" {
  tab = open_phone()
  drag_finger(tab, Point(300, 580), Point(300, 200))
  expect has_no_aim(tab)

  drag_finger(tab, Point(100, 120), Point(220, 120))
  begin_drag(tab, Point(300, 580), Point(500, 300))
  tab.pointer_up()
  tab.finger_down(css("#scene"), 300, 580)
  for y in [580.0, 300.0] {
    tab.finger_down(css("#scene"), 600, y, finger: 2)
    tab.finger_move(css("#scene"), 700, y, finger: 2)
    tab.finger_up(finger: 2)
  }

  tab.finger_up()
  wait(1s)
  expect_streak(tab, Point(100, 120), Point(220, 120))
  expect figures(tab) == bare_first_wall
}
