// What the page tests share.
import test_tabs { BrowserTab, css }

pub fn sentences(tab: BrowserTab) -> List<Text> { tab.texts(css(".sentence")) }

pub fn is_marked(tab: BrowserTab, label: Str) -> Bool {
  tab.attribute(label, "aria-pressed") == "true"
}

pub fn select(tab: BrowserTab, part: Str) { tab.click(css(".part-name", text: part)) }
