import test_tabs { BrowserTab, css, open_tab }
import ./page { select, sentences }

with test_tabs

fn open_gaps(tab: BrowserTab) { tab.click(css(".pane-tabs [role=tab]:has(.badge)")) }

test "a gap can be tried, and then closed" {
  tab = open_tab("/")
  open_gaps(tab)
  expect tab.texts(css(".gap-name"))
    == ["Peritoneum not seen", "Lung base normal on one side", "Lung base not seen"]

  tab.click("Try: Lung base normal on one side")
  tab.click("Try: Lung base normal on one side")
  expect sentences(tab) == ["[No wording: right lung base normal]"]
  expect tab.count(css(".case-tabs [role=tab]")) == 4

  tab.click("Write: Lung base normal on one side")
  expect tab.is_focused("When one side is normal")
  tab.type("When one side is normal", `The {name} is clear.`)
  expect sentences(tab) == ["The right lung base is clear."]
  expect tab.texts(css(".badge")) == ["2"]
}

test "one sentence on a region closes the gaps of all its parts" {
  tab = open_tab("/")
  tab.click("Suggest: When not seen")
  open_gaps(tab)
  expect tab.texts(css(".gap-name")) == ["Lung base normal on one side"]

  select(tab, "Lung base")
  tab.click("Suggest: When one side is normal")
  open_gaps(tab)
  expect tab.is_visible("Every combination of findings has wording.")
}

test "a note in the report leads to the field that's missing" {
  tab = open_tab("/")
  open_gaps(tab)
  tab.click("Peritoneum: not seen")
  select(tab, "Liver")
  tab.click("[No wording: peritoneum not seen]")
  expect tab.value("Name") == "peritoneum" and tab.is_focused("When not seen")
}
