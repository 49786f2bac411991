// The flag on an answer whose split is little better than a guess.
import test_tabs { BrowserTab, css, open_tab }

with test_tabs

fn flag(low: Str, high: Str) -> Text {
  "The split is poorly known. Anything from {low} to {high} fits these assays."
}

fn flags(tab: BrowserTab) -> List<Text> { tab.texts(css(".caution")) }

// The download's third line is the row for all the ore in the concentrate.
fn download(tab: BrowserTab) -> List<Text> {
  tab.click("Download CSV")
  (tab.downloads().last() else panic("nothing was downloaded")).text().lines().map(it => Text(it))
}

const barely_separated = "/?assays=96000"
  + "_0.82_0.05_0.84_0.05_0.80_0.05"
  + "_3.62_0.2_3.7_0.2_3.55_0.2"
  + "_0.021_0.002_0.022_0.002_0.020_0.002_end"

test "an answer that any split would fit is flagged, and still shown" {
  tab = open_tab(barely_separated)
  expect tab.texts(css(".answer h2")) == ["50.4% of the copper reached the concentrate"]
  expect tab.texts(css(".concentrate .tint-ore .tonnes")) == ["47 183 t"]
  expect tab.texts(css(".verdict strong")) == ["The assays agree."] and tab.count(css(".step")) == 4
  expect flags(tab) == [flag("0.00%", "100.00%")]
  expect download(tab)[2] == "All ore,Concentrate,47183,49.1,,,,,{flag("0.00%", "100.00%")}"
}

test "a split is flagged if its concentrate could more than double" {
  tab = open_tab("/")
  for (metal, size) in [("Copper", "0.2"), ("Iron", "0.8"), ("Molybdenum", "0.01")] {
    tab.type("{metal} uncertainty in the feed", size)
  }

  expect tab.texts(css(".concentrate .tint-ore .tonnes")) == ["2 464 t"]
  expect flags(tab) == [flag("1.32%", "3.82%")]

  tab.type("Copper uncertainty in the feed", "0.1")
  expect tab.texts(css(".concentrate .tint-ore .tonnes")) == ["2 484 t"]
  expect tab.has_text(css("#stories"), "in a range of 1.91% to 3.26%") and flags(tab) == []
}

test "a split is flagged if its waste could more than double, until fixed grades set it" {
  tab = open_tab(
    "/?assays=1000_19_0.5_20_fixed_10_fixed_28_1_30_fixed_10_fixed_1.9_0.05_2_fixed_1_fixed_end"
  )
  expect tab.texts(css(".tint-joint .caption strong")) == ["90.00%"]
  expect flags(tab) == [flag("84.34%", "95.66%")]
  tab.click("Fix copper in the feed")
  expect tab.has_text(css("#stories"), "90.00%, set by fixed grades") and flags(tab) == []
}
