import test_tabs { css, open_tab }

with test_tabs

test "How to play teaches the marks and the finger" {
  tab = open_tab("/")
  tab.click("How to play")
  expect tab.texts(css("figure h3"))[4..]
    == ["See what it will do", "Crosses and ticks", "Line up by finger", "Slide from the canal"]
  expect tab.count(css("figure .mark")) == 4
}

test "How to play says where to find a link" {
  tab = open_tab("/")
  tab.click("How to play")
  expect tab.has_text(css("#about-links"), "Open Choose a wall, and press Copy link to this wall.")
}
