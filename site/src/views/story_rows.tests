import test_tabs { css, open_tab }
import ../helpers { answer_flags, concentrate_tonnes, fix_all, open_example, type_grades }

with test_tabs

test "each metal shows its own sum, above the reconciled split" {
  tab = open_tab("/")
  expect tab.texts(css(".caption p")) == [
    "Copper (0.82 − 0.085) ÷ (28.4 − 0.085) = 2.60%",
    "Iron (3.62 − 2.95) ÷ (27.1 − 2.95) = 2.77%",
    "Molybdenum (0.021 − 0.0068) ÷ (0.61 − 0.0068) = 2.35%",
    "Reconciled 2.58%, in a range of 2.47% to 2.69%",
  ]
}

test "the dots and ranges sit at their splits on the axis" {
  tab = open_tab("/")
  expect tab.texts(css("#stories .tick")) == ["1.5%", "2.0%", "2.5%", "3.0%", "3.5%"]
  for (row, left) in [("copper", 54.8), ("iron", 63.7), ("molybdenum", 42.7), ("joint", 54.0)] {
    expect tab.attribute(css(".tint-{row} .dot"), "style") == "left: {left}%;"
    expect tab.attribute(css(".tint-{row} .guide"), "style") == "left: 54%;"
  }

  expect tab.attribute(css(".tint-joint .range"), "style") == "left: 48.3%; right: 40.3%;"
}

test "a metal out of range shows no split, negative or otherwise" {
  tab = open_example("Iron out of range")
  expect tab.texts(css(".story.tint-iron p"))
    == ["Iron No split of its own", "No blend of the two products is as lean as this feed."]
  tab.click("Swapped labels")
  expect tab.count(css(".untold")) == 3 and tab.count(css(".dot")) == 0
}

test "a metal with the same grade in both products has no split, and says why" {
  tab = open_tab("/")
  type_grades(tab, "Molybdenum", ["0.021", "0.021", "0.021"])
  expect concentrate_tonnes(tab) == "2 495 t" and answer_flags(tab) == []
  expect tab.texts(css(".tint-molybdenum .untold"))
    == ["Its grade is the same everywhere, so any split would do."]

  tab.type("Molybdenum grade in the feed", "0.022")
  expect concentrate_tonnes(tab) == "2 495 t"
  expect answer_flags(tab) == [
    "Molybdenum is out of range. At 0.022%, the feed is richer than both of its products (0.021% and 0.021%).",
  ]
  expect tab.texts(css(".tint-molybdenum .untold"))
    == ["No blend of the two products is as rich as this feed."]
}

test "a wholly fixed metal sets the split" {
  tab = open_tab("/")
  fix_all(tab, "iron")
  expect tab.texts(css(".tint-joint .caption p")) == ["Reconciled 2.77%, set by fixed grades"]
}
