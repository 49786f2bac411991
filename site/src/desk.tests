// Undo and Redo.
import test_tabs { BrowserTab, css, open_tab }
import ./helpers { copper_feed, earlier_sheets, link_to, ordinary_title, ore_fed }

with test_tabs

test "Undo brings back figures that an example or Clear replaced" {
  tab = open_tab("/")
  expect tab.is_disabled("Undo") and tab.is_disabled("Redo")
  tab.type(copper_feed, "0.9")
  tab.click("Swapped labels")
  tab.click("Swapped labels")
  tab.click("Clear")
  tab.click("Undo")
  expect tab.value(copper_feed) == "0.085"
  tab.click("Undo")
  expect tab.value(copper_feed) == "0.9"
  tab.click("Redo")
  expect tab.value(copper_feed) == "0.085"
}

test "a run of typing is one step, and a lock is another" {
  tab = open_tab("/")
  for text in ["0", "0.", "0.9"] { tab.type(copper_feed, text) }
  tab.click("Fix copper in the feed")
  tab.click("Undo")
  expect tab.value(copper_feed) == "0.9" and not tab.is_checked("Fix copper in the feed")
  tab.click("Undo")
  expect tab.value(copper_feed) == "0.82" and tab.is_disabled("Undo")
  tab.type(copper_feed, "0.7")
  expect tab.is_disabled("Redo") and not tab.is_disabled("Undo")
}

test "two tabs share the sheet, and neither can undo the other's work" {
  (first, second) = (open_tab("/"), open_tab("/"))
  first.type(copper_feed, "0.9")
  second.type("Iron grade in the feed", "3.7")
  first.type(ore_fed, "500")
  expect second.is_disabled("Undo")
  first.click("Undo")
  expect first.is_disabled("Undo")
  for tab in [first, second] {
    expect tab.value(copper_feed) == "0.9" and tab.value("Iron grade in the feed") == "3.7"
    expect tab.value(ore_fed) == "96000"
  }
}

test "coming back to a field begins a new step" {
  tab = open_tab("/")
  tab.type(copper_feed, "0.9")
  tab.focus("Iron grade in the feed")
  tab.type(copper_feed, "0.7")
  tab.click("Undo")
  expect tab.value(copper_feed) == "0.9"
}

// The ordinary shift with these tonnes is on the desk, and the twenty before it are kept.
fn expect_twenty_before(tab: BrowserTab, tonnes: Int) {
  expect tab.value(ore_fed) == "{tonnes}"
  expect earlier_sheets(tab) == List.filled_by(20, i => ordinary_title(tonnes - 1 - i))
}

test "Undo brings back the sheet that fell off a full list, and Redo drops it again" {
  set_time_limit(120s)
  tab = open_tab("/")
  always(
    () => not tab.has_text(css("body"), "couldn't keep"),
    () => {
      for tonnes in 1..=22 { tab.visit(link_to(tonnes)) }
      expect_twenty_before(tab, 22)
      tab.click("Undo")
      expect_twenty_before(tab, 21)
      tab.click("Redo")
      expect_twenty_before(tab, 22)
    },
  )
}

test "only the Undo or Redo of a replaced sheet changes the earlier ones" {
  tab = open_tab("/")
  tab.type(ore_fed, "500")
  tab.click("A suspect sample")
  tab.type(ore_fed, "600")
  tab.click("Clear")
  expect earlier_sheets(tab) == [ordinary_title(500)]
  for (button, tonnes) in [
    ("Undo", "600"), ("Undo", "96000"), ("Undo", "500"), ("Redo", "96000"), ("Redo", "600"),
    ("Redo", ""),
  ] {
    tab.click(button)
    expect tab.value(ore_fed) == tonnes
    expect earlier_sheets(tab) == (if tonnes == "500" { [] } else { [ordinary_title(500)] })
  }

  expect tab.is_disabled("Clear")  // The sheet is blank.
}
