import test_tabs { css, open_tab }

with test_tabs

test "the rules open from their button or their key, and close again" {
  tab = open_tab("/")
  tab.click("How to play")
  expect tab.has_text(css("dialog"), "on a tie the one nearest the head")
  expect tab.has_text(css("dialog"), "Once you begin cutting, the need is fixed")
  tab.click("Close")
  expect not tab.is_visible(css("dialog"))
  tab.press("?")
  expect tab.is_visible(css("dialog"))
}
