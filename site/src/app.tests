import test_tabs { open_tab }

with test_tabs

test "the match can be struck only once" {
  tab = open_tab("/")
  tab.click("Strike the match")
  expect not tab.is_visible("Strike the match")
}
