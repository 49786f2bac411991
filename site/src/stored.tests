// What the browser keeps. views/lost_sheet.tests has a replaced sheet that it can't keep.
import test_tabs { css, open_tab }
import ./helpers { copper_feed, earlier_sheets, is_in_storage, link_to, ordinary_title, ore_fed }
import ./rules/examples { Example }

with test_tabs

test "a half-filled sheet is still there after a reload" {
  tab = open_tab("/")
  tab.click("Clear")
  tab.type("Iron grade in the waste", "2,")
  tab.click("Fix iron in the waste")
  tab.reload()
  expect tab.value("Iron grade in the waste") == "2,"
  expect tab.value("Iron grade in the feed") == ""
  expect tab.is_checked("Fix iron in the waste") and not tab.is_checked("Fix iron in the feed")
}

test "a sheet that was saved before there were switches still opens" {
  entry = `{"grade":"2","uncertainty":"0.1","is_fixed":true}`
  saved = `{"tonnes":"500","copper":{"feed":` + entry + "}}"
  tab = open_tab("/")
  tab.store(:local, "copper-sheet", saved)
  tab.store(:local, "copper-earlier-sheets", "[{saved}]")
  tab.reload()
  expect tab.value(copper_feed) == "2" and tab.is_checked("Fix copper in the feed")
  expect not tab.is_checked("Set aside copper in the feed") and tab.is_visible("Earlier sheets")
}

test "the page still calculates when nothing can be saved" {
  tab = open_tab("/")
  tab.set_storage_full(true)
  tab.type(ore_fed, "48000")
  expect tab.has_text(css(".summary"), "Of 48\u{a0}000 t of ore, 1\u{a0}238 t")
}

test "the page says that the figures are saved only while they are" {
  tab = open_tab("/")
  tab.set_storage_full(true)
  tab.type(copper_feed, "0.9137")
  expect not is_in_storage(tab, "0.9137") and not tab.has_text(css(".masthead"), "They're saved")
  tab.set_storage_full(false)
  tab.type(copper_feed, "0.9138")
  expect is_in_storage(tab, "0.9138") and tab.has_text(css(".masthead"), "They're saved")
}

test "opening a link in another tab doesn't destroy the figures that were typed" {
  mine = open_tab("/")
  mine.type(copper_feed, "0.9137")
  open_tab(link_to(500)).close()
  expect is_in_storage(mine, "0.9137")
}

test "looking at an example doesn't destroy the figures that were typed" {
  tab = open_tab("/")
  tab.type(copper_feed, "0.9137")
  tab.click("A suspect sample")
  tab.reload()
  expect is_in_storage(tab, "0.9137")
}

test "a tab lists the sheets that another puts away, even after it couldn't keep one itself" {
  tab = open_tab(link_to(400))
  tab.set_storage_full(each(false, true))
  tab.click("A suspect sample")
  tab.set_storage_full(false)
  other = open_tab(link_to(500))
  other.visit(link_to(600))
  expect earlier_sheets(tab) == [ordinary_title(500), ordinary_title(400)]
}

type Deed = write | try_example | follow_link | open_link_beside | reload

test "figures stay in the browser until they're typed over or cleared" {
  set_time_limit(120s)
  deeds = [Deed.write, each(Deed.all), each(Deed.all)]
  tab = open_tab("/")
  var written = List<Text>(), is_last_on_sheet = false
  for at, deed in deeds {
    match deed {
      :write => {
        if is_last_on_sheet { _ = written.pop() }
        written.push("0.9{at}1")
        tab.type(copper_feed, "0.9{at}1")
      }
      :try_example => tab.click(Example.all[at].title)
      :follow_link => tab.visit(link_to(500 + at))
      :open_link_beside => open_tab(link_to(500 + at)).close()
      :reload => tab.reload()
    }

    if deed != :reload { is_last_on_sheet = deed == :write }
    expect written.filter(figure => not is_in_storage(tab, figure)) == []
  }
}
