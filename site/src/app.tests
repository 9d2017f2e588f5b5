import test_tabs { css, open_tab }
import ./rules/level { tour }
import ./steps { drawn_polygon }

with test_tabs

test "the first wall is drawn with the patches that the rules use" {
  tab = open_tab("/")
  expect tab.count(css(".patch")) == 6
  for i, patch in tour[0].wall().patches {
    drawn = drawn_polygon(tab, "#patch-{i}")
    expect drawn.corners.size == patch.corners.size
    for j, corner in patch.corners { expect drawn.corners[j].distance_to(corner) < 0.1 }
  }
}
