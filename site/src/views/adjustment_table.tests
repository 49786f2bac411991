// The figures here were worked out apart from the page, by scanning the textbook formula.
import test_tabs { BrowserTab, css, open_tab }
import ../helpers { copper_feed, fix_all, open_example, table_rows, type_grades, verdict_title }

with test_tabs

test "every measurement is listed, with the furthest moved first" {
  tab = open_tab("/")
  expect table_rows(tab, "#adjustments") == [
    "Mo Molybdenum in the feed | 0.021 | 0.001 | 0.02190 | +0.00090 | +0.90σ",
    "Mo Molybdenum in the concentrate | 0.61 | 0.02 | 0.6007 | −0.0093 | −0.47σ",
    "Mo Molybdenum in the waste | 0.0068 | 0.0005 | 0.006580 | −0.000220 | −0.44σ",
    "Fe Iron in the feed | 3.62 | 0.08 | 3.5930 | −0.0270 | −0.34σ",
    "Fe Iron in the waste | 2.95 | 0.07 | 2.9701 | +0.0201 | +0.29σ",
    "Cu Copper in the feed | 0.82 | 0.015 | 0.81654 | −0.00346 | −0.23σ",
    "Cu Copper in the concentrate | 28.4 | 0.3 | 28.436 | +0.036 | +0.12σ",
    "Cu Copper in the waste | 0.085 | 0.004 | 0.08524 | +0.00024 | +0.06σ",
    "Fe Iron in the concentrate | 27.1 | 0.4 | 27.117 | +0.017 | +0.04σ",
  ]

  expect tab.has_text(css("#adjustments"), "on about 47 shifts in 100.")
  expect tab.texts(css(".verdict")) == [
    "The assays agree. Molybdenum in the feed moved furthest, by 0.90 times its uncertainty. See the working",
  ]
}

test "a bar grows right for a rise and left for a fall, on a scale of three sigmas" {
  tab = open_tab("/")
  (rise, fall) = (css("tbody tr:nth-child(1) .bar"), css("tbody tr:nth-child(2) .bar"))
  expect tab.attribute(rise, "style") == "left: 50%; width: 15.1%;"
  expect tab.attribute(fall, "style") == "left: 42.2%; width: 7.8%;"
}

test "the working picks out a suspect sample, however the table is sorted" {
  tab = open_example("A suspect sample")
  expect verdict_title(tab) == "The assays disagree."
  expect tab.has_text(css("#adjustments"), "on less than 1 shift in 100.")
  tab.click("Measurement")
  expect table_rows(tab, "#adjustments")[0].starts_with("Cu Copper in the concentrate")
  expect tab.texts(css(".furthest .words")) == ["Molybdenum in the feed"]
}

test "a fixed measurement doesn't move, even if it's the suspect" {
  tab = open_example("A suspect sample")
  tab.click("Fix molybdenum in the feed")
  expect table_rows(tab, "#adjustments").last()
    == "Mo Molybdenum in the feed | 0.029 | fixed | 0.029 | 0.000 | 0.00σ"
  expect tab.texts(css(".feed .label.tint-molybdenum")) == ["Molybdenum 27.840 t"]
}

test "nothing is singled out when the metals agree" {
  tab = open_tab("/")
  for metal in ["Copper", "Iron", "Molybdenum"] { type_grades(tab, metal, ["2", "4", "1"]) }
  expect tab.has_text(css(".verdict"), "No measurement had to move.")
  expect tab.count(css(".furthest")) == 0
}

test "the bars' scale grows to fit a move of more than three sigmas" {
  tab = open_example("A suspect sample")
  expect tab.attribute(css("tbody tr:nth-child(1) .bar"), "style") == "left: 0%; width: 50%;"
}

fn explanation(tab: BrowserTab) -> Text { tab.texts(css("#adjustments .explanation")).join("") }

test "the odds can be of a single shift, or of nearly all of them" {
  tab = open_tab("/")
  tab.type("Iron grade in the feed", "3.86")
  expect verdict_title(tab) == "The assays barely agree."
  expect explanation(tab).ends_with("on about 1 shift in 100.")
  for metal in ["Copper", "Iron", "Molybdenum"] { type_grades(tab, metal, ["2", "4", "1"]) }
  expect explanation(tab).ends_with("on more than 99 shifts in 100.")
}

test "no odds are given when nothing is left to cross-check" {
  tab = open_tab("/")
  for metal in ["Iron", "Molybdenum"] {
    type_grades(tab, metal, ["1", "1", "1"])
    fix_all(tab, metal.lower_ascii())
  }

  expect verdict_title(tab) == "Nothing is left to cross-check."
  expect not tab.has_text(css("#adjustments"), "in 100")
}

test "a move is named even if it's tiny beside its uncertainty" {
  // Every uncertainty is 5. Iron in the feed goes from 3.62 to 3.6071, and molybdenum's trebles.
  tab = open_tab(
    "/#assays=96000_0.82_5_28.4_5_0.085_5_3.62_5_27.1_5_2.95_5_0.006_5_0.61_5_0.0068_5_end"
  )
  expect tab.texts(css(".verdict")) == [
    "The assays agree. Iron in the feed moved furthest, by less than 0.01 times its uncertainty. See the working",
  ]
  expect tab.texts(css(".furthest .words")) == ["Iron in the feed"]
}

test "the measurements of incomplete metals come last, with no move" {
  set_time_limit(120s)
  tab = open_tab("/")
  tab.type(copper_feed, "1.12")
  tab.type("Molybdenum grade in the waste", "n/a")
  tab.click("Fix copper in the waste")
  for it in ["copper in the feed", "molybdenum in the feed", "molybdenum in the waste"] {
    tab.click("Set aside {it}")
  }

  last: List<Text> = [
    "Cu Copper in the feed | 1.12 | 0.015 | 0.871 inferred | set aside | ",
    "Cu Copper in the concentrate | 28.4 | 0.3 | 28.4 | not used | ",
    "Cu Copper in the waste | 0.085 | fixed | 0.085 | not used | ",
    "Mo Molybdenum in the feed | 0.021 | 0.001 |  | set aside | ",
    "Mo Molybdenum in the concentrate | 0.61 | 0.02 |  | not used | ",
    "Mo Molybdenum in the waste |  | 0.0005 |  | set aside | ",
  ]
  expect table_rows(tab, "#adjustments")[3..] == last and tab.count(css(".furthest")) == 0
  tab.click("In σ")
  expect table_rows(tab, "#adjustments")[3..] == last

  // A phone has no room for the move in points.
  tab.resize(360, 740)
  expect tab.texts(css(".no-move"))[..2] == ["set aside", "not used"]
}

test "the narrowest window that has the sheet alongside still has every column" {
  set_time_limit(120s)
  tab = open_tab("/")
  tab.resize(992, 740)
  expect table_rows(tab, "#adjustments")[0]
    == "Mo Molybdenum in the feed | 0.021 | 0.001 | 0.02190 | +0.00090 | +0.90σ"
}
