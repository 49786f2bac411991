// A metal that the lab didn't find, entered as three zeros in the ordinary shift.
import test_tabs { BrowserTab, css, open_tab }
import ./helpers { streams, type_grades, verdict_title }

with test_tabs

const unchecked = "Nothing is left to cross-check"

fn with_zero_molybdenum() -> BrowserTab {
  tab = open_tab("/")
  type_grades(tab, "Molybdenum", ["0", "0", "0"])
  for stream in streams { tab.type("Molybdenum uncertainty in the {stream}", "0.001") }
  tab.type("Iron grade in the feed", "3.83")
  tab
}

fn split_and_verdict(tab: BrowserTab) -> List<Text> {
  tab.texts(css(".concentrate .tint-ore strong")) + [verdict_title(tab)]
}

test "three zeros don't soften the verdict, or vouch for another metal" {
  tab = with_zero_molybdenum()
  expect split_and_verdict(tab) == ["2.62%", "The assays barely agree."]
  expect tab.has_text(css("#adjustments .explanation"), "on about 2 shifts in 100.")
  expect tab.texts(css("#stories tbody td:last-child"))
    == [unchecked, unchecked, "The assays barely agree"]
  expect tab.count(css(".suspects")) == 0
}

test "three zeros leave copper standing alone, and the least grade above 0 doesn't" {
  tab = with_zero_molybdenum()
  tab.click("Set aside iron in the feed")
  expect split_and_verdict(tab) == ["2.60%", "{unchecked}."]
  expect not tab.has_text(css("#adjustments .explanation"), "shift")

  tab.click("Set aside iron in the feed")
  tab.type("Molybdenum grade in the concentrate", each("0.001", "0.00001"))
  expect split_and_verdict(tab) == ["2.62%", "The assays agree."]
}
