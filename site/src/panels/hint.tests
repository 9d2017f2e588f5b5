import test_tabs { BrowserTab, css, open_tab }
import ../steps { point_at, tap_at }

with test_tabs

// Its height is fixed, so words that didn't fit would run over the controls.
fn expect_hint(tab: BrowserTab, words: Str) {
  expect tab.has_text(css("#hint"), words)
  expect tab.bounding_box(css("#hint span")).height <= tab.bounding_box(css("#hint")).height + 0.5
}

test "the hints lead a player through a first throw, and fit their place" {
  (width, height) = each((305, 640), (844, 390), (865, 800))
  tab = open_tab("/")
  tab.resize(width, height)
  expect_hint(tab, "Click the wall to lob, or tap it to line a lob up.")
  point_at(tab, 150, 120)
  expect_hint(tab, "The marks show what this lob will change.")
  tab.finger_down(css("#scene"), 150, 120)
  expect_hint(tab, "Lift your finger to line this up")
  tab.finger_up()
  expect_hint(tab, "Drag on the canal to adjust, then Throw.")
  tab.tap("Throw")
  tap_at(tab, 450, 350)
  expect_hint(tab, "Throw waits for this one to land.")
}
