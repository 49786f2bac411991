// A metal that the lab didn't find, entered as three zeros in the ordinary shift.
import test_tabs { BrowserTab, css, open_tab }

with test_tabs

const unchecked = "Nothing is left to cross-check"

fn without_molybdenum() -> BrowserTab {
  tab = open_tab("/")
  for stream in ["feed", "concentrate", "waste"] {
    tab.type("Molybdenum grade in the {stream}", "0")
    tab.type("Molybdenum uncertainty in the {stream}", "0.001")
  }

  tab.type("Iron grade in the feed", "3.83")
  tab
}

fn split_and_verdict(tab: BrowserTab) -> List<Text> {
  tab.texts(css(".concentrate .tint-ore strong")) + tab.texts(css(".verdict strong"))
}

test "three zeros don't soften the verdict, or vouch for another metal" {
  tab = without_molybdenum()
  expect split_and_verdict(tab) == ["2.62%", "The assays barely agree."]
  expect tab.has_text(css("#adjustments .explanation"), "on about 2 shifts in 100.")
  expect tab.texts(css("#stories tbody td:last-child"))
    == [unchecked, unchecked, "The assays barely agree"]
  expect tab.count(css(".suspects")) == 0
}

test "three zeros leave copper standing alone, and the least grade above 0 doesn't" {
  tab = without_molybdenum()
  tab.click("Set aside iron in the feed")
  expect split_and_verdict(tab) == ["2.60%", "{unchecked}."]
  expect not tab.has_text(css("#adjustments .explanation"), "shift")

  tab.click("Set aside iron in the feed")
  tab.type("Molybdenum grade in the concentrate", each("0.001", "0.00001"))
  expect split_and_verdict(tab) == ["2.62%", "The assays agree."]
}
