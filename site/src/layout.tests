import random
import test_tabs { BrowserTab, css, open_tab }
import ./rules/game { Outcome }
import ./steps { lob, open_phone, open_touch_screen, paint_first_wall, point_at, tally_at, tap_at }

with test_tabs

test "the wall and the controls fit each screen, and none covers another" {
  (width, height) = each((1280, 800), (820, 1100), (360, 640), (740, 360))
  tab = open_tab("/")
  tab.resize(width, height)
  boxes = tab.bounding_boxes(css("#patches, h1, button, .panel, #hint"))
  for i, box in boxes {
    expect not boxes[..i].any(other => other.overlaps(box))
    expect box.x >= 0.0 and box.x + box.width <= F64(width)
    expect box.y >= 0.0 and box.y + box.height <= F64(height)
  }
}

test "the buckets don't hide the tools on a small phone that's held sideways" {
  tab = open_tab("/")
  tab.resize(568, 260)
  expect not tab.bounding_box(css(".buckets")).overlaps(tab.bounding_box(css(".tools")))
}

// The page may scroll, but whatever sticks out of it is cut off.
fn expect_nothing_hidden(tab: BrowserTab, width: Int) {
  page = tab.bounding_box(css("main"))
  boxes = tab.bounding_boxes(css("#patches, h1, #wall-name, .bucket, .panel, #hint, .over-scene p"))
  for i, box in boxes {
    expect not boxes[..i].any(other => other.overlaps(box))
    expect box.x >= 0.0 and box.x + box.width <= F64(width)
    expect box.y >= page.y and box.y + box.height <= page.y + page.height
  }

  expect not tab.overflows_horizontally(css("html, header, .panel, .verdict button, #hint"))
}

// The wall has to stay in view from one end of the controls to the other.
fn expect_playable(tab: BrowserTab, width: Int, height: Int) {
  tab.resize(width, height)
  for distance in [2000.0, -2000.0] {
    tab.scroll_by(css("#scene"), 0, distance)
    wall = tab.bounding_box(css("#patches"))
    expect wall.width >= 200.0
    expect wall.y >= 0.0 and wall.y + wall.height <= F64(height)
  }

  expect_nothing_hidden(tab, width)
}

test "at any size the wall is playable and no control is hidden, during a game or after it" {
  set_time_limit(5m)
  tab = open_touch_screen("/")
  match each(Outcome.playing, Outcome.won, Outcome.lost) {
    :playing => {}
    :won => paint_first_wall(tab)
    :lost => for _ in 0..10 { lob(tab, "Red", 150, 120) }
  }

  // A scroll bar can leave just 305 pixels of 320.
  for width in [305, 320, 390, 480, 568, 667, 844, 900, 1280] {
    for height in [256, 260, 300, 340, 400, 473, 513, 520, 800] {
      expect_playable(tab, width, height)
    }
  }
}

test "the wall with the longest name is playable in any window" {
  set_time_limit(120s)
  tab = open_tab("/")
  tab.click("Choose a wall")
  tab.click(css("#wall-12"))
  var rng = random.new(1)
  for _ in 0..60 {
    expect_playable(tab, 320 + rng.below(961), 256 + rng.below(545))
  }
}

// Each of these has to be wholly in the window, with the page scrolled to its top.
fn expect_in_view(tab: BrowserTab, selector: Str, width: Int, height: Int) {
  for box in tab.bounding_boxes(css(selector)) {
    expect box.x >= 0.0 and box.x + box.width <= F64(width)
    expect box.y >= 0.0 and box.y + box.height <= F64(height)
  }
}

test "a phone shows all that a throw needs at once, and the buttons move nothing" {
  (width, height) = each((360, 640), (844, 390))
  tab = open_phone(width: width, height: height)
  before = tab.bounding_boxes(css("#patches, .bucket"))
  tap_at(tab, 520, 400)
  expect tab.count(css("#forecast, #throw-buttons button")) == 3
  expect_in_view(tab, "main, #patches, .bucket, #forecast, #throw-buttons button", width, height)
  expect tab.bounding_boxes(css("#patches, .bucket")) == before
  tab.tap("Call it off")
  expect tab.bounding_boxes(css("#patches, .bucket")) == before
}

test "at any size a standing aim's line and buttons cover nothing, and move nothing" {
  set_time_limit(5m)
  tab = open_touch_screen("/")
  tab.click("Choose a wall")
  tab.click(css("#wall-12"))

  // In this large window the mouse comes to rest where no later size has a bucket, which would
  // swell.
  for n in 1..=6 { lob(tab, "Red", 120.0 * F64(n), 240) }
  for width in [305, 320, 480, 520, 530, 568, 667, 864, 865] {
    for height in [256, 300, 473, 513, 800] {
      tab.resize(width, height)
      before = tab.bounding_boxes(css("#patches, .bucket"))
      tap_at(tab, 400, 20)
      expect tab.has_text(css("#forecast"), "After this throw")
      expect tab.bounding_boxes(css("#patches, .bucket")) == before
      expect_in_view(tab, "#forecast", width, height)
      expect_playable(tab, width, height)
      tab.press("escape")
    }
  }
}

test "the words on a bad link show and cover nothing at any size, and move nothing as they go" {
  set_time_limit(5m)
  tab = open_touch_screen("/?wall=0")
  for width in [305, 320, 360, 480, 520, 530, 568, 844, 865, 1280] {
    for height in [256, 390, 473, 513, 800] {
      tab.resize(width, height)
      tap_at(tab, 400, 200)
      expect tab.count(css("#bad-link, #forecast, #throw-buttons")) == 3
      expect_in_view(tab, "#bad-link", width, height)
      expect_playable(tab, width, height)
      tab.press("escape")
    }
  }

  tab.resize(360, 640)
  before = tab.bounding_boxes(css("#patches, .bucket"))
  lob(tab, "Red", 150, 120)
  expect tab.count(css("#bad-link")) == 0 and tab.bounding_boxes(css("#patches, .bucket")) == before
}

test "the buckets stay put as an aim comes and goes, even with a narrow column scrolled down" {
  set_time_limit(120s)
  tab = open_tab("/")
  lob(tab, "Blue", 90, 100)
  lob(tab, "Red", 300, 135)
  lob(tab, "Green", 60, 270)
  lob(tab, "Yellow", 190, 240)
  for width in [305, 320, 340, 360, 390, 420, 472] {
    tab.resize(width, 300)
    tap_at(tab, 150, 200)
    tab.scroll_by(css("#scene"), 0, 2000)
    before = tab.bounding_boxes(css("#patches, .bucket"))
    tab.tap("Call it off")
    expect tab.bounding_boxes(css("#patches, .bucket")) == before
    tap_at(tab, 720, 100)
    expect tab.bounding_boxes(css("#patches, .bucket")) == before
  }
}

test "at 400% zoom the wall is wide enough to play, and every control can be reached" {
  set_time_limit(120s)
  tab = open_tab("/")
  tab.resize(320, 256)
  expect tab.bounding_box(css("#patches")).width >= 200.0
  for button in ["Choose a wall", "Close", "Start over", "Turn sound off", "How to play", "Close"] {
    tab.click(button)
  }

  lob(tab, "Red", 150, 120)
  for button in ["Start over", "Keep painting", "Start over", "Wipe it"] { tab.click(button) }
  paint_first_wall(tab)
  tab.click("Next wall")
  expect tab.is_visible("Wall 2 of 12: Baker's Yard")
}

test "the longest tally fits its panel, and doesn't move the wall" {
  set_time_limit(120s)
  tab = open_tab("/")
  lob(tab, "Blue", 90, 100)
  lob(tab, "Red", 300, 135)
  lob(tab, "Green", 60, 270)
  lob(tab, "Yellow", 190, 240)
  for width in [305, 320, 360, 481, 865, 1280] {
    for height in [256, 800] {
      tab.resize(width, height)
      point_at(tab, 720, 100)
      wall = tab.bounding_box(css("#patches"))
      expect tally_at(tab, 150, 200) == "Blue 12% stays, on a tie; Red 12%; Green 11%; Yellow 10%"
      (panel, lines) = (tab.bounding_box(css(".tally")), tab.bounding_box(css("#coverage")))
      expect lines.y + lines.height <= panel.y + panel.height - 2.0
      expect tab.bounding_box(css("#patches")) == wall
      expect_nothing_hidden(tab, width)
    }
  }
}

test "counts with two digits don't take a line from the coverage" {
  set_time_limit(120s)
  (bare, painted) = (open_tab("/"), open_tab("/"))
  painted.click("Choose a wall")
  painted.click(css("#wall-12"))
  for n in 1..=6 { lob(painted, "Red", 120.0 * F64(n), 240) }
  for count in painted.texts(css("#painted, #clashes")) { expect count.cut(' ').0.size == 2 }
  for width in [305, 320, 360, 865, 900, 1000] {
    for tab in [bare, painted] { tab.resize(width, 800) }
    expect painted.bounding_box(css(".tally p")).height == bare.bounding_box(css(".tally p")).height
  }
}
