// Leaving each metal out in turn, to find the one that's at fault.
import test_tabs { BrowserTab, css, open_tab, wait }
import ../helpers {
  answer_heading, concentrate_tonnes, copper_feed, download, fix_all, open_example, table_rows,
}

with test_tabs

fn advice(tab: BrowserTab) -> List<Text> { tab.texts(css("#answer .suspects")) }

const check_copper = "Check copper: the other two metals agree without it."

test "a bad copper assay drags the split, and only the row without copper agrees" {
  tab = open_tab("/")
  tab.type(copper_feed, "1.12")
  expect concentrate_tonnes(tab) == "3 398 t"
  expect tab.has_text(css(".verdict"), "The assays disagree. Molybdenum in the feed moved furthest")
  expect tab.texts(css("#stories h3")) == ["Leave one metal out"]
  expect table_rows(tab, "#stories") == [
    "Cu Copper | 2.43% | 0.76 | The assays agree",
    "Fe Iron | 3.56% | 32.47 | The assays disagree",
    "Mo Molybdenum | 3.64% | 3.96 | The assays barely agree",
  ]

  expect advice(tab) == [check_copper]
  expect download(tab)[1] == "All ore,Feed,96000,100.00,,,,,The assays disagree. {check_copper}"
}

test "in an ordinary shift every pair agrees" {
  tab = open_tab("/")
  expect table_rows(tab, "#stories") == [
    "Cu Copper | 2.43% | 0.76 | The assays agree",
    "Fe Iron | 2.58% | 1.30 | The assays agree",
    "Mo Molybdenum | 2.60% | 0.16 | The assays agree",
  ]

  expect advice(tab) == []
}

test "a suspect sample agrees without either of two metals" {
  tab = open_example("A suspect sample")
  expect table_rows(tab, "#stories") == [
    "Cu Copper | 3.50% | 3.44 | The assays agree",
    "Fe Iron | 2.69% | 25.71 | The assays disagree",
    "Mo Molybdenum | 2.60% | 0.16 | The assays agree",
  ]

  expect advice(tab) == ["Check molybdenum or copper: without any one of these, the rest agree."]
}

test "the table and the suspect are there under a refusal too" {
  tab = open_tab("/")
  tab.type(copper_feed, "0.085")
  tab.type("Copper grade in the waste", "0.82")
  expect answer_heading(tab) == "No real split fits these assays"
  expect table_rows(tab, "#stories") == [
    "Cu Copper | 2.43% | 0.76 | The assays agree",
    "Fe Iron |  |  | No answer",
    "Mo Molybdenum |  |  | No answer",
  ]

  expect advice(tab) == [check_copper]
}

test "fixed metals that conflict have no answer together, and neither is a suspect" {
  tab = open_tab("/")
  for metal in ["copper", "iron"] { fix_all(tab, metal) }
  expect answer_heading(tab) == "The fixed grades can't all be right"
  expect table_rows(tab, "#stories")[1].ends_with("The assays agree")
    and table_rows(tab, "#stories")[2].ends_with("No answer")
  expect advice(tab) == []
}

test "the table under a refusal can be scrolled into view" {
  set_time_limit(120s)
  tab = open_tab("/")
  tab.resize(1366, 700)
  tab.type(copper_feed, "0.085")
  tab.type("Copper grade in the waste", "0.82")
  tab.scroll_by(css("html"), 0.0, 300.0)
  tab.scroll_by(css(".results"), 0.0, 500.0)
  wait(1s)
  table = tab.bounding_box(css("#stories table"))
  expect table.y >= 0.0 and table.y + table.height <= 700.0
}

test "the table fits a phone, even with a huge misfit" {
  set_time_limit(120s)
  tab = open_tab("/#assays=100_100_0.00001_0_fixed_0_fixed_1_fixed_2_fixed_0_fixed_2_1_4_1_1_1_end")
  tab.resize(320, 740)
  expect table_rows(tab, "#stories")[2]
    == "Mo Molybdenum | 50.00% | 100000000000000.00 | The assays disagree"
  expect not tab.overflows_horizontally(css("html, #stories"))
}
