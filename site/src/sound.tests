import test_tabs { open_tab }

test "turning the sound off is remembered" with test_tabs {
  tab = open_tab("/")
  tab.click("Turn sound off")
  tab.reload()
  tab.click("Turn sound on")
  expect tab.is_visible("Turn sound off")
}
