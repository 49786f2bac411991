// What the page tests share: the steps that they take, and the ways that they read the page back.
import test_tabs { BrowserTab, css, open_tab, role, wait }

pub const ore_fed = "Ore fed, in tonnes"
pub const copper_feed = "Copper grade in the feed"
pub const streams: List<Text> = ["feed", "concentrate", "waste"]
pub const earlier_menu = role(:button, "Earlier sheets")
pub const damaged = "That link is damaged, so the sheet hasn't changed."

pub fn open_example(title: Str) -> BrowserTab {
  tab = open_tab("/")
  tab.click(title)
  tab
}

pub fn open_phone() -> BrowserTab {
  tab = open_tab("/")
  tab.resize(360, 740)
  tab
}

// The ordinary shift, with other tonnes.
pub fn link_to(tonnes: Int) -> Text {
  "/#assays={tonnes}_0.82_0.015_28.4_0.3_0.085_0.004_3.62_0.08_27.1_0.4_2.95_0.07"
    + "_0.021_0.001_0.61_0.02_0.0068_0.0005_end"
}

// How that sheet is listed under Earlier sheets, if its tonnes are under 1000.
pub fn ordinary_title(tonnes: Int) -> Text { "{tonnes} t · Cu 0.82 · Fe 3.62 · Mo 0.021" }

// The grades are for the feed, the concentrate and the waste.
pub fn type_grades(tab: BrowserTab, metal: Str, grades: [Str; 3]) {
  for at, stream in streams { tab.type("{metal} grade in the {stream}", grades[at]) }
}

pub fn fix_all(tab: BrowserTab, metal: Str) {
  for stream in streams { tab.click("Fix {metal} in the {stream}") }
}

pub fn open_oldest_sheet(tab: BrowserTab) {
  tab.click(earlier_menu)
  tab.click(css("[role=menuitem]:last-child"))
}

fn only_text(tab: BrowserTab, selector: Str) -> Text {
  [text] = tab.texts(css(selector)) else panic("{selector} doesn't show just once")
  text
}

// The heading of the answer, or of what stands in its place.
pub fn answer_heading(tab: BrowserTab) -> Text { only_text(tab, "#answer h2") }

pub fn verdict_title(tab: BrowserTab) -> Text { only_text(tab, ".verdict strong") }

// This shows only on a narrow screen.
pub fn brief_line(tab: BrowserTab) -> Text { only_text(tab, ".glance") }

pub fn concentrate_tonnes(tab: BrowserTab) -> Text {
  only_text(tab, ".concentrate .tint-ore .tonnes")
}

// The flags in the answer or the refusal, and not those beside the fields.
pub fn answer_flags(tab: BrowserTab) -> List<Text> { tab.texts(css("#answer .flag")) }

// Each row of a step's table, with " | " between its cells.
pub fn table_rows(tab: BrowserTab, step: Str) -> List<Text> {
  columns = tab.count(css("{step} thead th"))
  tab.texts(css("{step} tbody td")).chunks(columns).map(row => row.join(" | "))
}

// The titles under Earlier sheets.
pub fn earlier_sheets(tab: BrowserTab) -> List<Text> {
  if not tab.is_visible(earlier_menu) { return [] }
  tab.click(earlier_menu)
  titles = tab.texts(role(:menuitem))
  tab.press("escape")
  titles
}

// The lines of the CSV, of which the first is its header.
pub fn download(tab: BrowserTab) -> List<Text> {
  before = tab.downloads().size
  wait(1s)  // Chromium drops a page's eleventh download in one second.
  tab.click("Download CSV")
  (tab.downloads().get(before) else panic("nothing was downloaded")).text()
    .lines()
    .map(it => Text(it))
}

// All of the link that follows the site's name.
pub fn copied_address(tab: BrowserTab) -> Text {
  tab.click("Copy link")
  copied = tab.copied() else panic("nothing was copied")
  after_scheme = copied.cut_text("://").1 else panic("{copied} isn't a whole link")
  "/{after_scheme.cut('/').1 else ""}"
}

// Whether some saved sheet has a field with just this text.
pub fn is_in_storage(tab: BrowserTab, figure: Str) -> Bool {
  tab.stored_keys(:local).any(key => (tab.stored(:local, key) else "").contains("\"{figure}\""))
}
