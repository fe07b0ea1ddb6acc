// What the page tests share: ways to open the page, to read it and to work it.
import test_tabs { BrowserTab, css, open_tab, role }
import ./findings { Case }
import ./outline { Outline }
import ./template { Template }

pub const keep_own_label = "Keep its own sentence out of lists and “otherwise” sentences"

// Opens a page that has the outline as a template, with the case.
pub fn open_with(outline: Outline, case: Case) -> BrowserTab {
  tab = open_tab("/")
  open_file(tab, Template("Test", outline, case).to_file())
  tab
}

// Opens a page that has a new blank template, with these parts added.
pub fn open_blank(parts: Str) -> BrowserTab {
  tab = open_tab("/")
  choose(tab, "Template menu", "New blank template")
  add_to_selected(tab, parts)
  tab
}

pub type Kept = in_the_browser | in_a_file

// Opens a page on a template as an earlier version wrote it.
pub fn open_earlier(template: Str, kept: Kept) -> BrowserTab {
  tab = open_tab("/")
  if kept == :in_the_browser {
    tab.store(:local, "library", `{"templates":[` + template + `],"open":0}`)
    tab.reload()
  } else {
    open_file(tab, template)
  }

  tab
}

pub fn paragraphs(tab: BrowserTab) -> List<Text> { tab.texts(css(".paper p")) }

pub fn sentences(tab: BrowserTab) -> List<Text> { tab.texts(css(".sentence")) }

pub fn templates(tab: BrowserTab) -> List<Text> { tab.texts(css("select option")) }

pub fn cases(tab: BrowserTab) -> List<Text> { tab.texts(css(".case-tabs [role=tab]")) }

pub fn part_names(tab: BrowserTab) -> List<Text> { tab.texts(css(".part-name")) }

pub fn selected(tab: BrowserTab) -> Text { only_text(tab, "[aria-selected=true] .part-name") }

// Returns the parts that the sentence under the pointer covers.
pub fn covered(tab: BrowserTab) -> List<Text> {
  tab.texts(css(".tree-row:has(.covered) .part-name"))
}

pub fn gap_names(tab: BrowserTab) -> List<Text> { tab.texts(css(".gap-name")) }

pub fn gap_count(tab: BrowserTab) -> Text { only_text(tab, ".badge") }

pub fn is_marked(tab: BrowserTab, label: Str) -> Bool {
  tab.attribute(label, "aria-pressed") == "true"
}

pub fn saved(tab: BrowserTab) -> Text {
  tab.stored(:local, "library") else panic("nothing was saved")
}

fn only_text(tab: BrowserTab, selector: Str) -> Text {
  [text] = tab.texts(css(selector)) else panic("there should be just one {selector}")
  text
}

pub fn select(tab: BrowserTab, part: Str) { tab.click(css(".part-name", text: part)) }

pub fn open_gaps(tab: BrowserTab) { tab.click(css(".pane-tabs [role=tab]:has(.badge)")) }

pub fn choose(tab: BrowserTab, menu: Str, item: Str) {
  tab.click(menu)
  tab.click(item)
}

// Marks the part abnormal, and types its description.
pub fn describe(tab: BrowserTab, part: Str, description: Str) {
  tab.click("{part}: abnormal")
  tab.type(role(:field, part), description)
}

pub fn add_to_selected(tab: BrowserTab, names: Str) {
  tab.type("Parts to add", names)
  tab.click("Add")
}

pub fn select_and_remove(tab: BrowserTab, part: Str) {
  select(tab, part)
  choose(tab, "Move or remove {part.lower_ascii()}", "Remove {part.lower_ascii()}")
}

pub fn open_file(tab: BrowserTab, content: [u8]) {
  tab.add_file("template.json", "application/json", content)
  tab.type("Open a template file", "template.json")
}
