// Filling in the sheet, and what it says of a figure that it can't read.
import test_tabs { css, open_tab }
import ../helpers { earlier_sheets, ore_fed }

with test_tabs

const unreadable = "{ore_fed} should be written like 96000, 96 000 or 12.5, with at most 2 decimals. Only a space can mark thousands."

test "a mistake is explained beside its field, but an empty field isn't scolded" {
  tab = open_tab("/")
  tab.type("Copper grade in the concentrate", "284")
  expect tab.texts(css(".advice")) == ["Copper grade in the concentrate can't be more than 100%."]
  expect tab.attribute("Copper grade in the concentrate", "aria-invalid") == "true"
  tab.type("Copper grade in the concentrate", "")
  expect tab.count(css(".advice")) == 0
}

test "a fixed grade's uncertainty is disabled and not checked, until the grade is freed" {
  tab = open_tab("/")
  tab.type("Iron uncertainty in the feed", "0")
  expect tab.count(css(".advice")) == 1
  tab.click("Fix iron in the feed")
  expect tab.is_disabled("Iron uncertainty in the feed") and tab.count(css(".advice")) == 0
  tab.click("Fix iron in the feed")
  expect tab.value("Iron uncertainty in the feed") == "0" and tab.count(css(".advice")) == 1
}

test "a feed out of range is flagged as soon as its three grades are in" {
  tab = open_tab("/")
  tab.click("Clear")
  tab.type("Iron grade in the feed", "30")
  tab.type("Iron grade in the concentrate", "27")
  expect tab.count(css(".sheet .flag")) == 0
  tab.type("Iron grade in the waste", "3")
  expect tab.texts(css(".sheet .flag")) == ["The feed is richer than both products."]
  tab.type("Iron grade in the feed", "2.9")
  expect tab.texts(css(".sheet .flag")) == ["The feed is leaner than both products."]
  tab.type("Iron grade in the feed", "3")
  expect tab.count(css(".sheet .flag")) == 0
}

test "Ore fed takes any of four spaces between its thousands" {
  tab = open_tab("/")
  answer = tab.texts(css(".summary, .tonnes"))
  tab.type(ore_fed, "")
  tab.paste(ore_fed, "96{each(" ", "\u{a0}", "\u{2009}", "\u{202f}")}000")
  expect tab.texts(css(".advice")) == [] and tab.texts(css(".summary, .tonnes")) == answer
}

test "a space that doesn't mark thousands is refused, in a saved sheet too" {
  typed = each("2500 2400", "9 6000", "96 00", "1000 000", "12 5", "96 000. 5")
  tab = open_tab("/")
  tab.type(ore_fed, typed)
  for _ in 0..2 {
    expect tab.texts(css(".advice")) == [unreadable] and tab.count(css(".summary")) == 0
    expect tab.value(ore_fed) == typed
    tab.reload()
  }
}

test "a space that could mark thousands does, and one at either end is ignored" {
  (typed, read) = each(
    ("96 000", "96 000"),
    (" 96000 ", "96 000"),
    ("1 000 000", "1 000 000"),
    ("96 000,5", "96 000.5"),
    ("250 240", "250 240"),
  )

  tab = open_tab("/")
  tab.type(ore_fed, typed)
  expect tab.texts(css(".feed .tint-ore .tonnes")) == ["{read} t"]
}

test "a point or a comma between thousands is refused, and isn't repeated as a tonnage" {
  tab = open_tab("/")
  tab.type(ore_fed, each("96,000", "96.000"))
  expect tab.count(css(".summary")) == 0
  expect tab.texts(css(".advice")) == [unreadable]

  tab.click("An ordinary shift")
  expect earlier_sheets(tab) == ["? t · Cu 0.82 · Fe 3.62 · Mo 0.021"]
}

test "the limit on Ore fed is written as a tonnage is" {
  tab = open_tab("/")
  tab.type(ore_fed, "1 000 000 001")
  expect tab.texts(css(".advice")) == ["Ore fed, in tonnes has to be from 0.01 to 1 000 000 000."]
}
