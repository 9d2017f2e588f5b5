import test_tabs { open_tab }

test "the coverage still shows when the arrows reach the wall's side" with test_tabs {
  tab = open_tab("/")
  for _ in 0..36 { tab.press("right") }
  expect tab.is_visible("This patch is bare.")
}
