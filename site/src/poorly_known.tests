// The flag on an answer whose split is little better than a guess.
import test_tabs { BrowserTab, css, open_tab }
import ./helpers {
  answer_flags, answer_heading, brief_line, concentrate_tonnes, download, open_phone, type_grades,
  verdict_title,
}
import ./rules/assay { Sample }
import ./rules/balance { reconcile }
import ./rules/examples { Example }
import ./rules/samples { address_of, likely_sample, wild_sample }
import ./rules/search
import ./rules/span

with test_tabs

fn flag(low: Str, high: Str) -> Text {
  "The split is poorly known. Anything from {low} to {high} fits these assays."
}

const barely_separated = "/#assays=96000"
  + "_0.82_0.05_0.84_0.05_0.80_0.05"
  + "_3.62_0.2_3.7_0.2_3.55_0.2"
  + "_0.021_0.002_0.022_0.002_0.020_0.002_end"

test "an answer that any split would fit is flagged, and still shown" {
  tab = open_tab(barely_separated)
  expect answer_heading(tab) == "50.4% of the copper reached the concentrate"
  expect concentrate_tonnes(tab) == "47 183 t"
  expect verdict_title(tab) == "The assays agree." and tab.count(css(".step")) == 4
  expect answer_flags(tab) == [flag("0.00%", "100.00%")]
  expect download(tab)[2] == "All ore,Concentrate,47183,49.1,,,,,{flag("0.00%", "100.00%")}"
}

test "a split is flagged if its concentrate could more than double" {
  tab = open_tab("/")
  for (metal, size) in [("Copper", "0.2"), ("Iron", "0.8"), ("Molybdenum", "0.01")] {
    tab.type("{metal} uncertainty in the feed", size)
  }

  expect concentrate_tonnes(tab) == "2 464 t"
  expect answer_flags(tab) == [flag("1.32%", "3.82%")]

  tab.type("Copper uncertainty in the feed", "0.1")
  expect concentrate_tonnes(tab) == "2 484 t"
  expect tab.has_text(css("#stories"), "in a range of 1.91% to 3.26%") and answer_flags(tab) == []
}

test "a split is flagged if its waste could more than double, until fixed grades set it" {
  tab = open_tab(
    "/#assays=1000_19_0.5_20_fixed_10_fixed_28_1_30_fixed_10_fixed_1.9_0.05_2_fixed_1_fixed_end"
  )
  expect tab.texts(css(".tint-joint .caption strong")) == ["90.00%"]
  expect answer_flags(tab) == [flag("84.34%", "95.66%")]
  tab.click("Fix copper in the feed")
  expect tab.has_text(css("#stories"), "90.00%, set by fixed grades") and answer_flags(tab) == []
}

// search.tests checks the range's ends against the slow model.
fn could_double(sample: Sample) -> Bool {
  :balanced(found) = reconcile(sample) else return false
  open = span.open_to_all(sample) else panic("it did balance")
  (low, high) = search.plausible_range(sample.assays(), open, found.split)
  max(high / low, (1.0 - low) / (1.0 - high)) > 2.0
}

// It's the last flag, it has step 1's figures, and the brief line and the download say so too.
fn expect_flagged(tab: BrowserTab) {
  range = tab.texts(css(".tint-joint .caption p"))[0].cut_text("in a range of ").1 else ""
  (low, high) = range.cut_text(" to ")
  wanted = flag(low, high else "")
  expect answer_flags(tab).last() == wanted
    and answer_flags(tab).count(it => it.contains("poorly")) == 1
  expect brief_line(tab).ends_with("% · Poorly known")
  [row] = download(tab).filter(it => it.contains("poorly")) else panic("just one row has the flag")
  expect row.starts_with("All ore,Concentrate,") and row.replace("\"", "").ends_with(wanted)
}

fn expect_unflagged(tab: BrowserTab) {
  var said = answer_flags(tab) + [brief_line(tab)]
  if tab.count(css(".answer")) > 0 { said += download(tab) }
  expect said.filter(it => it.lower_ascii().contains("poorly")) == []
}

test "the page, its brief line and its download flag a split just when a product could double" {
  set_time_limit(300s)
  samples = List.filled_by(24, seed => likely_sample(u64(seed)))
    + List.filled_by(12, seed => wild_sample(u64(seed)))
  expect 8 <= samples.count(could_double) <= 28

  tab = open_phone()
  for sample in samples {
    tab.visit(address_of(sample))
    if could_double(sample) { expect_flagged(tab) } else { expect_unflagged(tab) }
  }
}

test "no example is poorly known, and nor is the one that's refused" {
  set_time_limit(120s)
  tab = open_phone()
  for example in Example.all {
    tab.click(example.title)
    expect_unflagged(tab)
  }
}

test "the brief line fits a phone, and says so even with no copper to recover" {
  set_time_limit(120s)
  tab = open_phone()
  tab.visit(barely_separated)
  expect brief_line(tab) == "Split 49.1% · Copper recovery 50.4% · Poorly known"
  expect not tab.overflows_horizontally(css("html, .glance"))
  type_grades(tab, "Copper", ["0", "0", "0"])
  expect brief_line(tab) == "Split 48.8% · Poorly known"
}

test "the flag is printed" {
  set_time_limit(120s)
  tab = open_tab(barely_separated)
  tab.set_printing(true)
  expect tab.is_visible(flag("0.00%", "100.00%"))
}
