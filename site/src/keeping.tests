import test_tabs { BrowserTab, css, open_blank_tab, open_tab, wait }
import ./rules/aim { Aim }
import ./rules/color { Color }
import ./rules/point { Point }
import ./steps {
  after_one_lob, bare_first_wall, figures, launch, line_up_a_win, lob, patch_colors, tally_at,
  throw, wall_name,
}

with test_tabs

// All that's drawn of the game, down to each splash's shape and each droplet's place.
fn picture(tab: BrowserTab) -> List<Text?> {
  var parts: List<Text?> = [figures(tab), patch_colors(tab), tab.attribute(css("#patch-0"), "d")]
  for n in 1..=tab.count(css(".dry .splash")) {
    for (part, name) in [("", "class"), (".body", "d"), ("circle:last-child", "cx")] {
      parts.push(tab.attribute(css(".dry .splash:nth-child({n}) {part}"), name))
    }
  }

  parts
}

test "a half-painted wall comes back after a reload, until it's won" {
  set_time_limit(120s)
  tab = open_tab("/")
  lob(tab, "Red", 150, 120)
  lob(tab, "Blue", 150, 420)
  lob(tab, "Blue", 450, 80)
  before = picture(tab)
  tab.reload()
  expect picture(tab) == before and tab.count(css(".dry .splash")) == 3
  expect figures(tab) == "7 balloons left, 3 of 6 painted, 0 clashes"

  lob(tab, "Yellow", 450, 350)
  lob(tab, "Red", 740, 80)
  lob(tab, "Green", 730, 400)
  expect tab.count(css(".verdict .earned")) == 2
  tab.reload()
  expect tab.is_visible("Wall 2 of 12: Baker's Yard") and tab.count(css(".splash")) == 0
}

test "a surprise wall comes back, and the balloon that was in the air isn't spent" {
  set_time_limit(120s)
  tab = open_tab("/")
  tab.click("Choose a wall")
  tab.click("Surprise me")
  lob(tab, "Red", 150, 120)
  lob(tab, "Blue", 450, 350)
  (before, name) = (picture(tab), wall_name(tab))
  launch(tab, 700, 100)
  tab.reload()
  wait(1s)
  expect picture(tab) == before and tab.count(css(".dry .splash")) == 2
  expect wall_name(tab) == name and name.starts_with("Surprise Wall ")
  expect tab.is_visible("20 balloons left")
}

test "a patch that was held on a tie has the same color on a later visit" {
  set_time_limit(120s)
  tab = open_tab("/")
  lob(tab, "Blue", 90, 100)
  lob(tab, "Red", 300, 135)
  tab.close()
  later = open_tab("/")
  expect patch_colors(later).starts_with("blue ")
  expect tally_at(later, 150, 200) == "Blue 12% stays, on a tie; Red 12%"
}

test "a game that's reloaded after each streak matches one that isn't, until it's lost" {
  set_time_limit(5m)
  (steady, reloaded) = (open_tab("/", browser: "other"), open_tab("/"))
  for n in 0..10 {
    reloaded.reload()
    aim = Aim(Point(300.0 + 23.7 * F64(n), 250), sweep: Point.at_angle(F64(n)) * 35.0 * F64(n))
    for tab in [steady, reloaded] { throw(tab, Color.all[n % 2], aim) }
    expect picture(reloaded) == picture(steady)
  }

  expect reloaded.is_visible("Out of balloons") and reloaded.stored(:local, "wall") is none
  reloaded.reload()
  expect figures(reloaded) == bare_first_wall
}

// These go past the wall's sides and the longest sweep, as a player's hand can.
type Sevenths = Int where -7000 <= it <= 7000

test "any throw is read back exactly" (color: Color, parts: [Sevenths; 4]) {
  [x, y, across, down] = parts.map(part => F64(part) / 7.0) else panic("there are four")
  aim = Aim(Point(x, y), sweep: Point(across, down))
  kept = Kept { stamp: 0, seed: 1, throws: [Throw { color, aim }] }
  expect json.try_decode<Kept>(json.encode(kept)) == kept
}

const red_lob = `{"color":"red","aim":{"target":{"x":150,"y":120},"sweep":{"x":0,"y":0}}}`

fn kept_text(seed: Int, throws: Size) -> Text {
  "\{\"stamp\":0,\"seed\":{seed},\"throws\":[{List.filled(throws, red_lob).join(",")}]}"
}

test "a kept wall that can't be read or played is passed over, and the scores survive" {
  set_time_limit(120s)
  tab = open_blank_tab()
  tab.store(:local, "scores", `{"best":[[1,5]]}`)
  sound = kept_text(1, 1)
  tab.store(:local, "wall", sound)
  tab.visit("/")
  expect figures(tab) == after_one_lob

  damaged: List<Text> = [
    "",
    "null",
    sound.first_bytes(40),
    sound.replace("red", "pink"),
    sound.replace("150", "-1"),
    sound.replace(`"x":0`, `"x":1e12`),
    kept_text(0, 1),
    kept_text(Int.min_value(), 1),
    kept_text(Int.max_value(), 1),
    kept_text(1, 0),
    kept_text(1, 10),
    kept_text(1, 11),
  ]

  for text in damaged {
    tab.store(:local, "wall", text)
    tab.reload()
    expect figures(tab) == "12 balloons left, 0 of 8 painted, 0 clashes"
    expect tab.stored(:local, "scores") == `{"best":[[1,5]]}`
  }
}

test "with storage full the game plays on, and no wall comes back with a throw missing" {
  set_time_limit(120s)
  tab = open_tab("/")
  lob(tab, "Red", 150, 120)
  tab.set_storage_full(true)
  lob(tab, "Blue", 150, 420)
  expect figures(tab) == "8 balloons left, 2 of 6 painted, 0 clashes"
  expect open_tab("/").count(css(".splash")) == 0

  tab.set_storage_full(false)
  lob(tab, "Blue", 450, 80)
  expect picture(open_tab("/")) == picture(tab)
}

test "of two tabs with balloons in the air, the later landing is kept, and neither game changes" {
  set_time_limit(120s)
  (first, second) = (open_tab("/"), open_tab("/"))
  launch(first, 150, 120)
  wait(200ms)
  launch(second, 720, 100)
  wait(1s)
  expect patch_colors(first) == "red none none none none none"
  expect patch_colors(second) == "none none none none red none"
  expect picture(open_tab("/")) == picture(second)

  lob(first, "Blue", 150, 420)
  expect patch_colors(second) == "none none none none red none"
  expect patch_colors(open_tab("/")) == "red blue none none none none"
}

test "starting over forgets the kept wall only if it's this tab's game" {
  set_time_limit(120s)
  (bare, twin, latest) = (open_tab("/"), open_tab("/"), open_tab("/"))
  for tab in [twin, latest] { lob(tab, "Red", 150, 120) }
  for tab in [bare, twin] { tab.click("Start over") }
  twin.click("Wipe it")
  reopened = open_tab("/")
  expect reopened.is_visible("9 balloons left")

  reopened.click("Start over")
  reopened.click("Wipe it")
  expect open_tab("/").is_visible("10 balloons left") and latest.is_visible("9 balloons left")
}

test "a winning landing leaves nothing kept, and doesn't touch the game in another tab" {
  set_time_limit(120s)
  (winner, other) = (open_tab("/"), open_tab("/"))
  line_up_a_win(winner)
  lob(other, "Red", 150, 120)
  lob(winner, "Green", 730, 400)
  expect open_tab("/").is_visible("Wall 2 of 12: Baker's Yard")
  expect figures(other) == after_one_lob
}
