// How tonnages are written, wherever they are on the page. A test reads every kind of space as an
// ordinary one, so it's tally.stet that says which kind this is.
import test_tabs { css, open_tab }

with test_tabs

const ore_fed = "Ore fed, in tonnes"

test "a space marks thousands, and a point marks decimals" {
  tab = open_tab("/")
  expect tab.texts(css(".concentrate .tonnes")) == ["2 476 t", "704.16 t", "671.5 t", "14.875 t"]
}

test "Ore fed takes any of four spaces between its thousands" {
  tab = open_tab("/")
  answer = tab.texts(css(".summary, .tonnes"))
  tab.type(ore_fed, "")
  tab.paste(ore_fed, "96{each(" ", "\u{a0}", "\u{2009}", "\u{202f}")}000")
  expect tab.texts(css(".advice")) == [] and tab.texts(css(".summary, .tonnes")) == answer
}
