import test_tabs { BrowserTab, css, open_tab, role }
import ./helpers { copper_feed, earlier_sheets, link_to, ore_fed }
import ./rules/examples { Example }

with test_tabs

test "Undo brings back figures that an example or Clear replaced" {
  tab = open_tab("/")
  expect tab.is_disabled("Undo") and tab.is_disabled("Redo")
  tab.type(copper_feed, "0.9")
  tab.click("Swapped labels")
  tab.click("Swapped labels")
  tab.click("Clear")
  tab.click("Undo")
  expect tab.value(copper_feed) == "0.085"
  tab.click("Undo")
  expect tab.value(copper_feed) == "0.9"
  tab.click("Redo")
  expect tab.value(copper_feed) == "0.085"
}

test "a run of typing is one step, and a lock is another" {
  tab = open_tab("/")
  for text in ["0", "0.", "0.9"] { tab.type(copper_feed, text) }
  tab.click("Fix copper in the feed")
  tab.click("Undo")
  expect tab.value(copper_feed) == "0.9" and not tab.is_checked("Fix copper in the feed")
  tab.click("Undo")
  expect tab.value(copper_feed) == "0.82" and tab.is_disabled("Undo")
  tab.type(copper_feed, "0.7")
  expect tab.is_disabled("Redo") and not tab.is_disabled("Undo")
}

test "two tabs share the sheet, and neither can undo the other's work" {
  (first, second) = (open_tab("/"), open_tab("/"))
  first.type(copper_feed, "0.9")
  second.type("Iron grade in the feed", "3.7")
  first.type(ore_fed, "500")
  expect second.is_disabled("Undo")
  first.click("Undo")
  expect first.is_disabled("Undo")
  for tab in [first, second] {
    expect tab.value(copper_feed) == "0.9" and tab.value("Iron grade in the feed") == "3.7"
    expect tab.value(ore_fed) == "96000"
  }
}

test "the page still calculates when nothing can be saved" {
  tab = open_tab("/")
  tab.set_storage_full(true)
  tab.type(ore_fed, "48000")
  expect tab.has_text(css(".summary"), "Of 48\u{a0}000 t of ore, 1\u{a0}238 t")
}

test "coming back to a field begins a new step" {
  tab = open_tab("/")
  tab.type(copper_feed, "0.9")
  tab.focus("Iron grade in the feed")
  tab.type(copper_feed, "0.7")
  tab.click("Undo")
  expect tab.value(copper_feed) == "0.9"
}

fn is_in_storage(tab: BrowserTab, figure: Str) -> Bool {
  tab.stored_keys(:local).any(key => (tab.stored(:local, key) else "").contains("\"{figure}\""))
}

test "opening a link in another tab doesn't destroy the figures that were typed" {
  mine = open_tab("/")
  mine.type(copper_feed, "0.9137")
  open_tab(link_to(500)).close()
  expect is_in_storage(mine, "0.9137")
}

test "looking at an example doesn't destroy the figures that were typed" {
  tab = open_tab("/")
  tab.type(copper_feed, "0.9137")
  tab.click("A suspect sample")
  tab.reload()
  expect is_in_storage(tab, "0.9137")
}

type Deed = write | try_example | follow_link | open_link_beside | reload

test "figures stay in the browser until they're typed over or cleared" {
  set_time_limit(120s)
  deeds = [Deed.write, each(Deed.all), each(Deed.all)]
  tab = open_tab("/")
  var written = List<Text>(), is_last_on_sheet = false
  for at, deed in deeds {
    match deed {
      :write => {
        if is_last_on_sheet { _ = written.pop() }
        written.push("0.9{at}1")
        tab.type(copper_feed, "0.9{at}1")
      }
      :try_example => tab.click(Example.all[at].title)
      :follow_link => tab.visit(link_to(500 + at))
      :open_link_beside => open_tab(link_to(500 + at)).close()
      :reload => tab.reload()
    }

    if deed != :reload { is_last_on_sheet = deed == :write }
    expect written.filter(figure => not is_in_storage(tab, figure)) == []
  }
}

const my_sheet = "96\u{a0}000 t · Cu 0.9137 · Fe 3.62 · Mo 0.021"
const my_sheet_as_read = my_sheet.replace("\u{a0}", " ")

test "a sheet that two links replaced can be brought back whole" {
  mine = open_tab("/")
  mine.type(copper_feed, "0.9137")
  mine.type("Iron uncertainty in the waste", "0,")
  mine.click("Fix copper in the waste")
  for tonnes in [500, 600] { open_tab(link_to(tonnes)).close() }
  mine.reload()
  grades = "Cu 0.82 · Fe 3.62 · Mo 0.021"
  expect earlier_sheets(mine) == ["500 t · {grades}", my_sheet_as_read]

  mine.click("Earlier sheets")
  mine.click(my_sheet)
  expect mine.value(copper_feed) == "0.9137" and mine.value("Iron uncertainty in the waste") == "0,"
  expect mine.is_checked("Fix copper in the waste")
  expect earlier_sheets(mine) == ["600 t · {grades}", "500 t · {grades}"]
}

test "Undo puts a sheet back among the earlier ones, and Clear deletes it" {
  tab = open_tab("/")
  tab.type(copper_feed, "0.9137")
  tab.click("A suspect sample")
  tab.click("Swapped labels")
  for target in ["Earlier sheets", my_sheet, "Undo"] { tab.click(target) }
  tab.reload()
  expect earlier_sheets(tab) == [my_sheet_as_read]

  for target in ["Earlier sheets", my_sheet, "Clear"] { tab.click(target) }
  expect earlier_sheets(tab) == [] and not is_in_storage(tab, "0.9137")
}

test "the keyboard can bring back the only earlier sheet, and keeps its place" {
  tab = open_tab("/")
  tab.type(copper_feed, "0.9137")
  tab.click("A suspect sample")
  tab.press_in("Earlier sheets", "enter")
  tab.press("enter")
  tab.press("tab")
  expect tab.value(copper_feed) == "0.9137" and tab.is_focused(ore_fed)
}

test "the page says that the figures are saved only while they are" {
  tab = open_tab("/")
  tab.set_storage_full(true)
  tab.type(copper_feed, "0.9137")
  expect not is_in_storage(tab, "0.9137") and not tab.has_text(css(".masthead"), "They're saved")
  tab.set_storage_full(false)
  tab.type(copper_feed, "0.9138")
  expect is_in_storage(tab, "0.9138") and tab.has_text(css(".masthead"), "They're saved")
}

test "an earlier sheet's long title fits on a phone" {
  set_time_limit(120s)
  tab = open_tab("/#assays=999999999.99{"_45.67891_1".repeat(9)}_end")
  tab.click("A suspect sample")
  tab.resize(360, 740)
  tab.click("Earlier sheets")
  expect not tab.overflows_horizontally(role(:menu))
}
