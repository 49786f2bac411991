// The figures here were worked out apart from the page, by scanning the textbook formula.
import test_tabs { css, open_tab }

with test_tabs

test "the closing sums add up" {
  tab = open_tab("/")
  expect tab.texts(css("#closing dd")) == [
    "Concentrate 2 476 t + Waste 93 524 t = Feed 96 000 t",
    "Concentrate 704.16 t + Waste 79.72 t = Feed 783.88 t",
    "Concentrate 671.5 t + Waste 2 777.8 t = Feed 3 449.3 t",
    "Concentrate 14.875 t + Waste 6.153 t = Feed 21.028 t",
  ]
}
