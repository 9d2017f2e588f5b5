import test_tabs { BrowserTab, css, open_tab, role }
import url
import ../steps { lob, patch_colors, wall_name }

with test_tabs

// Returns the copied link without its scheme and host, which test/links.mjs looks at.
fn copy_from(tab: BrowserTab) -> Text {
  tab.click("Choose a wall")
  expect not tab.is_visible("Link copied")
  tab.click("Copy link to this wall")
  expect tab.texts(role(:status)).has("Link copied") and not tab.is_visible("Copy this link:")
  tab.click("Close")
  link = tab.copied() else panic("nothing was copied")
  parts = url.parse(link) else panic("that isn't an address")
  expect parts.raw_host is not none and parts.fragment is none
  "{parts.path}?{parts.query else ""}"
}

fn outlines(tab: BrowserTab) -> List<Text?> {
  List.filled_by(tab.count(css(".patch")), i => tab.attribute(css("#patch-{i}"), "d"))
}

test "the link is that of the wall that's open, with nothing else from the address" {
  expect copy_from(open_tab("/")) == "/?wall=1"
  expect copy_from(open_tab("/?wall=13")) == "/?wall=1"
  tab = open_tab("/?surprise=48213&from=chat#top")
  expect copy_from(tab) == "/?surprise=48213"
  tab.click("Choose a wall")
  tab.click(css("#wall-12"))
  expect copy_from(tab) == "/?wall=12"
}

test "a surprise's link opens the same wall in another browser, without its paint" {
  set_time_limit(120s)
  mine = open_tab("/")
  mine.click("Choose a wall")
  mine.click("Surprise me")
  lob(mine, "Red", 420, 240)
  theirs = open_tab(copy_from(mine), browser: "other")
  expect wall_name(theirs) == wall_name(mine) and outlines(theirs) == outlines(mine)
  expect outlines(theirs).size == 20 and theirs.count(css(".splash")) == 0
  lob(theirs, "Red", 420, 240)
  expect patch_colors(theirs) == patch_colors(mine) and patch_colors(mine).contains("red")
}
