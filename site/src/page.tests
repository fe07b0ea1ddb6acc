// What the page tests share.
import test_tabs { BrowserTab, css, open_tab }
import ./findings { Case }
import ./outline { Outline }
import ./template { Template }

pub fn sentences(tab: BrowserTab) -> List<Text> { tab.texts(css(".sentence")) }

pub fn is_marked(tab: BrowserTab, label: Str) -> Bool {
  tab.attribute(label, "aria-pressed") == "true"
}

pub fn select(tab: BrowserTab, part: Str) { tab.click(css(".part-name", text: part)) }

pub fn open_gaps(tab: BrowserTab) { tab.click(css(".pane-tabs [role=tab]:has(.badge)")) }

// Opens a page that has the outline as a template, with the case.
pub fn open_with(outline: Outline, case: Case) -> BrowserTab {
  tab = open_tab("/")
  tab.add_file("test.json", "application/json", Template("Test", outline, case).to_file().bytes)
  tab.type("Open a template file", "test.json")
  tab
}

// Opens a page that has a new blank template, with these parts added.
pub fn open_blank(parts: Str) -> BrowserTab {
  tab = open_tab("/")
  tab.click("Template menu")
  tab.click("New blank template")
  tab.type("Parts to add", parts)
  tab.click("Add")
  tab
}
