// The figures here were worked out apart from the page, by scanning the textbook formula.
import test_tabs { BrowserTab, css, open_tab }
import ../helpers { answer_heading, ore_fed, streams, type_grades, verdict_title }

with test_tabs

test "the headline gives the copper's recovery and the ore's split" {
  tab = open_tab("/")
  expect answer_heading(tab) == "89.8% of the copper reached the concentrate"
  expect tab.texts(css(".summary")) == [
    "Of 96 000 t of ore, 2 476 t (2.58%) became concentrate and 93 524 t (97.42%) went to waste.",
  ]
}

test "each band is labeled with tonnages that add up" {
  tab = open_tab("/")
  expect tab.texts(css(".feed .label"))
    == ["All ore 96 000 t", "Copper 783.88 t", "Iron 3 449.3 t", "Molybdenum 21.028 t"]
  expect tab.texts(css(".concentrate .label")) == [
    "All ore 2 476 t 2.58%",
    "Copper 704.16 t 89.8%",
    "Iron 671.5 t 19.5%",
    "Molybdenum 14.875 t 70.7%",
  ]
  expect tab.texts(css(".waste .label")) == [
    "All ore 93 524 t 97.42%",
    "Copper 79.72 t 10.2%",
    "Iron 2 777.8 t 80.5%",
    "Molybdenum 6.153 t 29.3%",
  ]
}

test "each band is as thick as its share of 56 pixels" {
  tab = open_tab("/")
  for (band, expected) in [
    (".to-concentrate.tint-ore", 1.44), (".to-concentrate.tint-copper", 50.3),
    (".to-waste.tint-copper", 5.7), (".to-concentrate.tint-iron", 10.9),
    (".to-waste.tint-molybdenum", 16.4),
  ] {
    path = tab.attribute(css("{band} .body"), "d") else ""
    numbers = path.replace("V", "").words().list().map(word => word.to_float() else 0.0)
    expect (numbers[14] - numbers[1]).is_near(expected, 0.11)
    expect (numbers[8] - numbers[7]).is_near(expected, 0.11)
  }
}

test "the tonnages follow the ore that's fed" {
  tab = open_tab("/")
  tab.type(ore_fed, "12,5")
  expect tab.texts(css(".label.tint-ore"))
    == ["All ore 12.5000 t", "All ore 0.3224 t 2.58%", "All ore 12.1776 t 97.42%"]
}

test "an ore with no copper has no recovery" {
  tab = open_tab("/")
  type_grades(tab, "Copper", ["0", "0", "0"])
  expect answer_heading(tab) == "There was no copper to recover"
  expect tab.texts(css(".label.tint-copper")) == ["Copper 0 t", "Copper 0 t", "Copper 0 t"]
}

test "a label sits where its band ends" {
  tab = open_tab("/")

  // Copper comes under a heading of 28 pixels and the ore's slot of 34, in a slot of 54.3.
  expect tab.attribute(css(".concentrate .tint-copper"), "style") == "top: 89.2px;"
  expect tab.attribute(css(".concentrate .tint-copper .edge"), "style") == "height: 50.3px;"
  expect (tab.attribute(css(".to-concentrate.tint-copper .body"), "d") else "").contains(
    "100 64.0 V114.3"
  )
}

const unchecked = "Nothing is left to cross-check"

// The lab didn't find any, and iron's feed is a little high.
fn with_zero_molybdenum() -> BrowserTab {
  tab = open_tab("/")
  type_grades(tab, "Molybdenum", ["0", "0", "0"])
  for stream in streams { tab.type("Molybdenum uncertainty in the {stream}", "0.001") }
  tab.type("Iron grade in the feed", "3.83")
  tab
}

fn split_and_verdict(tab: BrowserTab) -> List<Text> {
  tab.texts(css(".concentrate .tint-ore strong")) + [verdict_title(tab)]
}

test "three zeros don't soften the verdict, or vouch for another metal" {
  tab = with_zero_molybdenum()
  expect split_and_verdict(tab) == ["2.62%", "The assays barely agree."]
  expect tab.has_text(css("#adjustments .explanation"), "on about 2 shifts in 100.")
  expect tab.texts(css("#stories tbody td:last-child"))
    == [unchecked, unchecked, "The assays barely agree"]
  expect tab.count(css(".suspects")) == 0
}

test "three zeros leave copper standing alone, and the least grade above 0 doesn't" {
  tab = with_zero_molybdenum()
  tab.click("Set aside iron in the feed")
  expect split_and_verdict(tab) == ["2.60%", "{unchecked}."]
  expect not tab.has_text(css("#adjustments .explanation"), "shift")

  tab.click("Set aside iron in the feed")
  tab.type("Molybdenum grade in the concentrate", each("0.001", "0.00001"))
  expect split_and_verdict(tab) == ["2.62%", "The assays agree."]
}
