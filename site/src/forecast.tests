// The forecast on the page.
import random
import test_tabs { BrowserTab, css, open_tab, role, wait }
import ./rules/color { Color }
import ./rules/point { Point }
import ./steps {
  bare_first_wall, drag_finger, drawn_place, drawn_polygon, figures, forecast_line, launch,
  line_up_a_win, lob, marks, patch_colors, point_at,
}

with test_tabs

test "a lob is forecast while the tally shows the wall as it is, and then does just that" {
  tab = open_tab("/")
  point_at(tab, 520, 400)
  expect forecast_line(tab) == "After this throw: 2 of 6 painted, 1 clash"
  expect marks(tab) == "3 red, 5 red, clash-3-5"
  expect tab.count(css(".clash, .mural .emblem")) == 0
  expect tab.texts(role(:status)).has("After this throw: 2 of 6 painted, 1 clash")
  expect figures(tab) == bare_first_wall
  expect tab.is_visible("0 used, 3 stars in 5")

  lob(tab, "Red", 520, 400)
  expect patch_colors(tab) == "none none none red none red"
  expect figures(tab) == "9 balloons left, 2 of 6 painted, 1 clash"
  expect tab.is_visible("1 used, 3 stars in 5")
}

test "the forecast follows a change of bucket" {
  tab = open_tab("/")
  lob(tab, "Red", 520, 400)
  point_at(tab, 730, 400)
  expect forecast_line(tab) == "No patch changes" and marks(tab) == ""
  tab.press("4")
  expect forecast_line(tab) == "After this throw: 2 of 6 painted, 0 clashes"
  expect marks(tab) == "5 blue, mend-3-5" and tab.count(css("#clash-3-5")) == 1
}

test "a patch is marked with a color that isn't thrown, if the throw would hand it to that one" {
  tab = open_tab("/")
  lob(tab, "Blue", 90, 100)
  lob(tab, "Red", 240, 80)
  expect patch_colors(tab) == "red none none none none none"
  tab.click("Yellow")
  point_at(tab, 320, 80)
  expect marks(tab) == "0 blue, 2 yellow"
  expect forecast_line(tab) == "After this throw: 2 of 6 painted, 0 clashes"

  lob(tab, "Yellow", 320, 80)
  expect patch_colors(tab) == "blue none yellow none none none"
  expect figures(tab) == "7 balloons left, 2 of 6 painted, 0 clashes"
}

test "a patch that would be an exact tie isn't marked" {
  tab = open_tab("/")
  lob(tab, "Blue", 90, 100)
  tab.click("Red")
  point_at(tab, 300, 135)
  expect marks(tab) == "2 red"
}

test "a tag is drawn in its patch clear of the real emblem, and a sign on its border" {
  tab = open_tab("/")
  lob(tab, "Red", 520, 400)
  tab.click("Blue")
  point_at(tab, 730, 400)
  expect drawn_polygon(tab, "#patch-5").contains(drawn_place(tab, "#will-turn-5"))
  expect not tab.bounding_box(css("#will-turn-5 .emblem"))
    .overlaps(tab.bounding_box(css("#emblem-5")))
  tick = drawn_place(tab, "#will-mend-3-5 .sign")
  for i in [3, 5] {
    expect drawn_polygon(tab, "#patch-{i}").distance_to_outline(tick) < 0.2
  }
}

test "a win is forecast with its stars, and only aiming at it wins nothing" {
  set_time_limit(120s)
  tab = open_tab("/")
  line_up_a_win(tab)
  kept = tab.stored(:local, "wall")
  tab.click("Red")
  point_at(tab, 730, 400)
  expect forecast_line(tab) == "After this throw: 6 of 6 painted, 1 clash"
  tab.press("3")
  expect forecast_line(tab) == "Wins with 2 stars"
  expect patch_colors(tab) == "red blue blue yellow red none"

  tab.reload()
  expect tab.is_visible("Wall 1 of 12: The Boathouse") and tab.is_visible("5 balloons left")
  expect tab.stored(:local, "scores") is none and tab.stored(:local, "wall") == kept
}

test "a loss is forecast ahead of no patch changing, and there's no forecast after it" {
  set_time_limit(120s)
  tab = open_tab("/")
  for _ in 0..8 { lob(tab, "Red", 150, 120) }
  expect forecast_line(tab) == "No patch changes"
  lob(tab, "Red", 150, 120)
  expect forecast_line(tab) == "Last balloon: not finished"
  lob(tab, "Red", 150, 120)
  point_at(tab, 520, 400)
  expect tab.is_visible("Out of balloons") and forecast_line(tab) == "" and marks(tab) == ""
}

test "there's no forecast off the wall, or until a balloon lands" {
  tab = open_tab("/")
  point_at(tab, 400, 580)
  expect forecast_line(tab) == ""
  launch(tab, 150, 120)
  point_at(tab, 720, 100)
  expect forecast_line(tab) == "" and marks(tab) == ""
  wait(1s)
  expect forecast_line(tab) == "After this throw: 2 of 6 painted, 0 clashes"
}

// The patches that each drawn clash lies between, as in "3-5".
fn drawn_clashes(tab: BrowserTab) -> List<Text> {
  List.filled_by(tab.count(css(".clash")), i => {
    id = tab.attribute(css(":nth-child({i + 1} of .clash)"), "id") else panic("a clash has no id")
    id.replace("clash-", "")
  })
}

test "each streak that a finger lines up and slides changes just what was marked" {
  set_time_limit(120s)
  tab = open_tab("/")
  tab.set_frame_rate(10)
  tab.click("Choose a wall")
  tab.click(css("#wall-12"))
  var rng = random.new(2)
  for _ in 0..12 {
    wait(1s)
    from = Point(200.0 + 400.0 * rng.float(), 100.0 + 300.0 * rng.float())
    drag_finger(tab, from, Point(840.0 * rng.float(), 480.0 * rng.float()))
    drag_finger(tab, Point(400, 580), Point(840.0 * rng.float(), 600.0 * rng.float()))
    tab.tap(Color.all[rng.below(4)].label)
    (marked, line) = (marks(tab), forecast_line(tab))
    (colors, clashes) = (patch_colors(tab), drawn_clashes(tab))
    tab.tap("Throw")
    wait(1s)

    var changes = List<Text>()
    for i, color in patch_colors(tab).words().list() {
      if color != colors.words().list()[i] { changes.push("{i} {color}") }
    }

    now = drawn_clashes(tab)
    changes += now.filter(border => not clashes.has(border)).map(border => "clash-{border}")
    changes += clashes.filter(border => not now.has(border)).map(border => "mend-{border}")
    expect marked == changes.join(", ")
    counts = tab.texts(css("#painted, #clashes")).join(", ")
    expect line
      == if changes.is_empty() { "No patch changes" } else { "After this throw: {counts}" }
  }
}
