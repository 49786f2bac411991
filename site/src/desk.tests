import test_tabs { BrowserTab, css, open_tab }
import ./rules/examples { Example }

with test_tabs

const copper = "Copper grade in the feed"

test "Undo brings back figures that an example or Clear replaced" {
  tab = open_tab("/")
  expect tab.is_disabled("Undo") and tab.is_disabled("Redo")
  tab.type(copper, "0.9")
  tab.click("Swapped labels")
  tab.click("Swapped labels")
  tab.click("Clear")
  tab.click("Undo")
  expect tab.value(copper) == "0.085"
  tab.click("Undo")
  expect tab.value(copper) == "0.9"
  tab.click("Redo")
  expect tab.value(copper) == "0.085"
}

test "a run of typing is one step, and a lock is another" {
  tab = open_tab("/")
  for text in ["0", "0.", "0.9"] { tab.type(copper, text) }
  tab.click("Fix copper in the feed")
  tab.click("Undo")
  expect tab.value(copper) == "0.9" and not tab.is_checked("Fix copper in the feed")
  tab.click("Undo")
  expect tab.value(copper) == "0.82" and tab.is_disabled("Undo")
  tab.type(copper, "0.7")
  expect tab.is_disabled("Redo") and not tab.is_disabled("Undo")
}

test "two tabs share the sheet, and neither can undo the other's work" {
  (first, second) = (open_tab("/"), open_tab("/"))
  first.type(copper, "0.9")
  second.type("Iron grade in the feed", "3.7")
  first.type("Ore fed, in tonnes", "500")
  expect second.is_disabled("Undo")
  first.click("Undo")
  expect first.is_disabled("Undo")
  for tab in [first, second] {
    expect tab.value(copper) == "0.9" and tab.value("Iron grade in the feed") == "3.7"
    expect tab.value("Ore fed, in tonnes") == "96000"
  }
}

test "the page still calculates when nothing can be saved" {
  tab = open_tab("/")
  tab.set_storage_full(true)
  tab.type("Ore fed, in tonnes", "48000")
  expect tab.has_text(css(".summary"), "Of 48,000 t of ore, 1,238 t")
}

test "coming back to a field begins a new step" {
  tab = open_tab("/")
  tab.type(copper, "0.9")
  tab.focus("Iron grade in the feed")
  tab.type(copper, "0.7")
  tab.click("Undo")
  expect tab.value(copper) == "0.9"
}

fn link_to(tonnes: Int) -> Text { "/?assays={tonnes}{"_2_0.1_4_0.1_1_0.1".repeat(3)}_end" }

fn is_in_storage(tab: BrowserTab, figure: Str) -> Bool {
  tab.stored_keys(:local).any(key => (tab.stored(:local, key) else "").contains("\"{figure}\""))
}

test "opening a link in another tab doesn't destroy the figures that were typed" {
  mine = open_tab("/")
  mine.type(copper, "0.9137")
  open_tab(link_to(500)).close()
  expect is_in_storage(mine, "0.9137")
}

test "looking at an example doesn't destroy the figures that were typed" {
  tab = open_tab("/")
  tab.type(copper, "0.9137")
  tab.click("A suspect sample")
  tab.reload()
  expect is_in_storage(tab, "0.9137")
}

type Deed = write | try_example(Example) | follow_link | open_link_beside | reload
type Deeds = List<Deed> where it.size <= 8

test "figures stay in the browser until they're typed over or cleared" (deeds: Deeds) {
  set_time_limit(300s)
  tab = open_tab("/")
  var written = List<Text>(), is_last_on_sheet = false
  for at, deed in [Deed.write] + deeds {
    match deed {
      :write => {
        if is_last_on_sheet { _ = written.pop() }
        written.push("0.9{at}1")
        tab.type(copper, "0.9{at}1")
      }
      :try_example(example) => tab.click(example.title)
      :follow_link => tab.visit(link_to(500 + at))
      :open_link_beside => open_tab(link_to(500 + at)).close()
      :reload => tab.reload()
    }

    if deed != :reload { is_last_on_sheet = deed == :write }
    expect written.filter(figure => not is_in_storage(tab, figure)) == []
  }
}
