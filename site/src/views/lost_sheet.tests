// Replacing a sheet when the browser's storage has no room to keep it.
import random
import test_tabs { BrowserTab, css, open_tab, wait }
import ../helpers {
  copper_feed, earlier_menu, earlier_sheets, link_to, open_example, open_oldest_sheet, ore_fed,
}

with test_tabs

const warning = "This browser couldn't keep the sheet that was replaced. Undo brings it back."

// The characters that a browser stores for one site, in its keys and values together.
const quota = 5 * 1024 * 1024

// Stet keeps a key of its own, of 100 to 200 characters, so this leaves no more than 100 free.
fn fill_storage(tab: BrowserTab) {
  tab.store(:local, "fill", "")
  used = tab.stored_keys(:local).sum(key => key.size + (tab.stored(:local, key) else "").size)
  tab.store(:local, "fill", "x".repeat(quota - used - 200))
}

fn with_my_sheet() -> BrowserTab {
  tab = open_tab("/")
  tab.type(ore_fed, "11111")
  tab.type(copper_feed, "0.91")
  tab
}

fn has_my_sheet(tab: BrowserTab) -> Bool {
  tab.value(ore_fed) == "11111" and tab.value(copper_feed) == "0.91"
}

fn replace_it(tab: BrowserTab, is_by_link: Bool) {
  if is_by_link { tab.visit(link_to(22222)) } else { tab.click("A suspect sample") }
  expect tab.value(ore_fed) == (if is_by_link { "22222" } else { "96000" })
}

test "a sheet that can't be kept is warned of, and Undo brings it back for good" {
  set_time_limit(120s)
  tab = with_my_sheet()
  fill_storage(tab)
  replace_it(tab, each(true, false))
  expect tab.is_visible(warning) and not tab.has_text(css("body"), "Earlier sheets")
  tab.click("Undo")
  expect has_my_sheet(tab) and not tab.is_visible(warning)
  tab.reload()
  expect has_my_sheet(tab)
}

test "with room in the storage there's no warning, and the sheet is kept" {
  (tab, is_by_link) = (with_my_sheet(), each(true, false))
  replace_it(tab, is_by_link)
  expect not tab.is_visible(warning)
  expect tab.has_text(css("body"), "are under Earlier sheets") == is_by_link
  tab.reload()
  expect earlier_sheets(tab) == ["11 111 t · Cu 0.91 · Fe 3.62 · Mo 0.021"]
}

test "an example that replaces another gives no warning, even when the storage is full" {
  set_time_limit(120s)
  tab = open_example("Swapped labels")
  if each(true, false) { fill_storage(tab) } else { tab.set_storage_full(true) }
  tab.click("A suspect sample")
  expect tab.value("Molybdenum grade in the feed") == "0.029" and not tab.is_visible(warning)
}

test "the warning stays until it's dismissed or another sheet is opened" {
  set_time_limit(120s)
  tab = with_my_sheet()
  fill_storage(tab)
  tab.click("A suspect sample")
  wait(10m)
  tab.type(ore_fed, "5")
  for target in ["Undo", "A suspect sample"] { tab.click(target) }
  expect tab.is_visible(warning)
  tab.click(each("OK", "Swapped labels"))
  wait(1s)
  expect not tab.is_visible(warning)
}

test "a link that opens in a new tab warns there, until the other tab takes its Undo away" {
  set_time_limit(120s)
  mine = with_my_sheet()
  fill_storage(mine)
  linked = open_tab(link_to(22222))
  expect linked.is_visible(warning) and linked.is_enabled("Undo")
  mine.type(copper_feed, "0.7")
  wait(1s)
  expect not linked.is_visible(warning) and linked.is_disabled("Undo")
}

test "a tab that couldn't keep a sheet doesn't erase those that another keeps later" {
  tab = with_my_sheet()
  tab.set_storage_full(true)
  tab.click("A suspect sample")
  tab.set_storage_full(false)
  tab.type(ore_fed, "500")
  open_tab(link_to(600)).close()
  tab.click("Swapped labels")
  expect not tab.is_visible(warning) and stored_tonnages(tab) == ["600", "500"]
}

test "a long sheet can change places with a short earlier one, though the storage is full" {
  set_time_limit(120s)
  tab = with_my_sheet()
  tab.visit(link_to(600))
  tab.paste(copper_feed, "0".repeat(300))
  fill_storage(tab)
  open_oldest_sheet(tab)
  expect has_my_sheet(tab) and not tab.is_visible(warning) and stored_tonnages(tab) == ["600"]
}

test "an Undo that can't put an earlier sheet back says so each time, until there's room" {
  tab = with_my_sheet()
  tab.click("A suspect sample")
  open_oldest_sheet(tab)
  tab.set_storage_full(true)
  for _ in 0..2 {
    tab.click("Undo")
    expect tab.is_visible(warning.replace("Undo", "Redo")) and earlier_sheets(tab) == []
    tab.click("Redo")
    expect has_my_sheet(tab)
  }

  tab.set_storage_full(false)
  tab.click("Undo")
  expect not tab.has_text(css("body"), "couldn't keep") and stored_tonnages(tab) == ["11111"]
}

type Deed = write | try_example | follow_link | open_earlier | undo | redo | fill_or_empty

// Each sheet goes by its tonnes, which are under 1000 unless it's an example.
fn stored_tonnages(tab: BrowserTab) -> List<Text> {
  stored = tab.stored(:local, "copper-earlier-sheets") else return []
  stored.split_text(`"tonnes":"`).list()[1..].map(rest => Text(rest.cut('"').0))
}

// The sheet is safely stored, or else the page says that it isn't, and names a way back that works.
fn expect_kept_or_warned_of(tab: BrowserTab, tonnes: Str, back: Str, forth: Str) {
  is_lost = tonnes != "96000" and not stored_tonnages(tab).has(tonnes)
  expect tab.has_text(css("body"), "couldn't keep") == is_lost
  if not is_lost { return }

  expect not tab.has_text(css("body"), "under Earlier sheets")
  for _ in 0..2 {
    expect tab.is_visible(warning.replace("Undo", back))
    tab.click(back)
    expect tab.value(ore_fed) == tonnes
    tab.click(forth)
  }
}

test "however the storage comes and goes, no sheet is lost without a word, or listed and not kept" {
  set_time_limit(300s)
  var rng = random.new(each(0..12)), is_full = false
  var done = List<Deed>(), undone = List<Deed>()
  tab = with_my_sheet()
  tab.type(ore_fed, "99")
  tab.reload()
  for at in 100..130 {
    (deed, before) = (Deed.all[rng.below(Deed.all.size)], tab.value(ore_fed))
    match deed {
      :write => {
        tab.type(ore_fed, "{at}")
        tab.focus(copper_feed)
      }
      :try_example => if before != "96000" { tab.click("A suspect sample") }
      :follow_link => tab.visit(link_to(at))
      :open_earlier => if tab.is_visible(earlier_menu) { open_oldest_sheet(tab) }
      :undo => if done.pop() is some(step) {
        tab.click("Undo")
        if step == :open_earlier { expect_kept_or_warned_of(tab, before, "Redo", "Undo") }
        undone.push(step)
      }
      :redo => if undone.pop() is some(step) {
        tab.click("Redo")
        if step != :write { expect_kept_or_warned_of(tab, before, "Undo", "Redo") }
        done.push(step)
      }
      :fill_or_empty => {
        is_full = not is_full
        tab.set_storage_full(is_full)
      }
    }

    if deed is not :undo | :redo and tab.value(ore_fed) != before {
      if deed != :write { expect_kept_or_warned_of(tab, before, "Undo", "Redo") }
      done.push(deed)
      undone.clear()
    }

    expect earlier_sheets(tab).map(it => Text(it.cut(' ').0)) == stored_tonnages(tab)
  }
}
