import test_tabs { open_tab, role }
import ../helpers { copper_feed, earlier_sheets, is_in_storage, link_to, ordinary_title, ore_fed }

with test_tabs

const my_sheet = "96\u{a0}000 t · Cu 0.9137 · Fe 3.62 · Mo 0.021"
const my_sheet_as_read = my_sheet.replace("\u{a0}", " ")

test "a sheet that two links replaced can be brought back whole" {
  mine = open_tab("/")
  mine.type(copper_feed, "0.9137")
  mine.type("Iron uncertainty in the waste", "0,")
  mine.click("Fix copper in the waste")
  for tonnes in [500, 600] { open_tab(link_to(tonnes)).close() }
  mine.reload()
  expect earlier_sheets(mine) == [ordinary_title(500), my_sheet_as_read]

  mine.click("Earlier sheets")
  mine.click(my_sheet)
  expect mine.value(copper_feed) == "0.9137" and mine.value("Iron uncertainty in the waste") == "0,"
  expect mine.is_checked("Fix copper in the waste")
  expect earlier_sheets(mine) == [ordinary_title(600), ordinary_title(500)]
}

test "Undo puts a sheet back among the earlier ones, and Clear deletes it" {
  tab = open_tab("/")
  tab.type(copper_feed, "0.9137")
  tab.click("A suspect sample")
  tab.click("Swapped labels")
  for target in ["Earlier sheets", my_sheet, "Undo"] { tab.click(target) }
  tab.reload()
  expect earlier_sheets(tab) == [my_sheet_as_read]

  for target in ["Earlier sheets", my_sheet, "Clear"] { tab.click(target) }
  expect earlier_sheets(tab) == [] and not is_in_storage(tab, "0.9137")
}

test "the keyboard can bring back the only earlier sheet, and keeps its place" {
  tab = open_tab("/")
  tab.type(copper_feed, "0.9137")
  tab.click("A suspect sample")
  tab.press_in("Earlier sheets", "enter")
  tab.press("enter")
  tab.press("tab")
  expect tab.value(copper_feed) == "0.9137" and tab.is_focused(ore_fed)
}

test "an earlier sheet's long title fits on a phone" {
  set_time_limit(120s)
  tab = open_tab("/#assays=999999999.99{"_45.67891_1".repeat(9)}_end")
  tab.click("A suspect sample")
  tab.resize(360, 740)
  tab.click("Earlier sheets")
  expect not tab.overflows_horizontally(role(:menu))
}

test "a title cuts a long figure short, trims its spaces, and marks one that's missing" {
  tab = open_tab("/")
  tab.click("Clear")
  tab.type(copper_feed, "waiting for the umpire")
  tab.type("Iron grade in the feed", " 3,6 ")
  tab.click("An ordinary shift")
  expect earlier_sheets(tab) == ["? t · Cu waiting for th · Fe 3,6 · Mo ?"]
}
