import test_tabs { css, open_tab }
import ../steps { lob }

test "the longest count of balloons used fits its panel, above the rack" with test_tabs {
  set_time_limit(120s)
  tab = open_tab("/")
  tab.click("Choose a wall")
  tab.click(css("#wall-12"))
  for _ in 0..14 { lob(tab, "Red", 150, 120) }
  expect tab.texts(css("#par")) == ["14 used, 3 stars in 25"]
  for width in [305, 320, 360, 481, 865, 1000, 1280] {
    for height in [256, 800] {
      tab.resize(width, height)
      (panel, rack) = (tab.bounding_box(css(".supply")), tab.bounding_box(css(".rack")))
      expect not rack.overlaps(tab.bounding_box(css("#par")))
      expect rack.y + rack.height <= panel.y + panel.height - 2.0
      expect not tab.overflows_horizontally(css(".supply"))
    }
  }
}
