import test_tabs { css, open_tab, role }

with test_tabs

test "the help opens and closes" {
  tab = open_tab("/")
  tab.press("?")
  expect tab.is_visible("Mark it not seen") and tab.is_focused(css(".help h2"))
  expect tab.is_visible("Report by exception.") and tab.is_visible("Say matching exceptions once.")
  expect tab.screen().contains(`the word after {name} ends in “s”`)
  expect tab.screen().contains("Tick “Open the report with it”")
  tab.click("Close")
  expect tab.count(role(:dialog)) == 0
}
