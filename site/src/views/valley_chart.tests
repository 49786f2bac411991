// On the first example the axis runs from 1.5% to 3.5%, so the slider's 130 is 2.80%.
import test_tabs { BrowserTab, css, open_tab }
import ../helpers { open_example, open_phone }

with test_tabs

fn readout(tab: BrowserTab) -> List<Text> { tab.texts(css(".readout :is(h3, dd, p)")) }

test "trying another split shows what it costs, and leaves the answer alone" {
  tab = open_tab("/")
  answer: List<Text> = [
    "The answer, 2.58%",
    "0.07",
    "0.20",
    "1.23",
    "1.50",
    "Molybdenum in the feed moves furthest here, by +0.90σ.",
  ]
  expect readout(tab) == answer
  tab.type("Split to try", "130")
  expect readout(tab) == [
    "Trying 2.80%",
    "10.76",
    "0.00",
    "4.67",
    "15.43",
    "Copper in the feed moves furthest here, by +2.79σ.",
  ]
  expect tab.attribute(css(".tried .cursor"), "style") == "left: 65%;"
  expect tab.attribute(css(".tried .ball"), "style") == "bottom: 77.2%;"
  expect tab.has_text(css(".summary"), "2\u{a0}476 t (2.58%)")
  tab.click("Back to the answer")
  expect readout(tab) == answer and tab.value("Split to try") == "108"
}

test "each curve passes through its own misfit" {
  tab = open_tab("/")
  expect tab.texts(css(".level")) == ["0", "5", "10", "15", "20"]

  // The misfits at 2.5% are 2.482, 0.393, 0.521 and 3.396, on an axis that's 20 high.
  for (curve, y) in [
    ("copper", "87.59"), ("iron", "98.03"), ("molybdenum", "97.40"), ("joint", "83.02"),
  ] {
    expect (tab.attribute(css("polyline.tint-{curve}"), "points") else "").contains(" 50.00,{y} ")
  }
}

test "new figures put the slider back on the answer" {
  tab = open_tab("/")
  tab.type("Split to try", "130")
  tab.type("Iron grade in the feed", "3.6")
  expect readout(tab)[0] == "The answer, 2.58%" and tab.is_disabled("Back to the answer")
}

test "a split that the fixed grades rule out has no misfit" {
  tab = open_example("Fixed by the umpire")
  tab.type("Split to try", "200")
  expect readout(tab)[1..] == ["The fixed grades rule this split out."]
  tab.click("Fix copper in the waste")
  expect tab.is_visible("The fixed grades allow only one split, so there's no other to try.")
}

test "the pointer and the arrow keys both move the slider" {
  set_time_limit(120s)
  tab = open_tab("/")
  tab.click("Split to try")
  expect readout(tab)[0] == "Trying 2.50%"
  tab.press("right")
  expect readout(tab)[0] == "Trying 2.51%"
  expect tab.bounding_box("Split to try").width == tab.bounding_box(css(".plot")).width
}

test "the slider's ends show no misfit if they'd leave a product empty" {
  tab = open_tab("/#assays=100{"_2_5_3_5_1_5".repeat(3)}_end")
  for (step, split) in [("0", "0.00%"), ("200", "100.00%")] {
    tab.type("Split to try", step)
    expect readout(tab) == ["Trying {split}", "This would leave one product with nothing in it."]
  }
}

test "a huge misfit's labels aren't cut off at the edge of a phone" {
  set_time_limit(120s)
  tab = open_phone()
  tab.type("Iron grade in the waste", "100")
  for reading in ["iron in the waste", "molybdenum in the feed", "molybdenum in the concentrate"] {
    tab.click("Fix {reading}")
  }

  tab.type("Iron uncertainty in the feed", "0.008")
  expect tab.bounding_boxes(css(".level > span")).all(label => label.x >= 0.0)
}

// Each metal's feed, concentrate and waste. They agree, nearly agree, are wildly apart, or give a
// split that is close to an end.
const gradings: List<List<Text>> = [
  ["0.82 28.4 0.085", "3.577 27.1 2.95", "0.02246 0.61 0.0068"],
  ["0.82 28.4 0.085", "3.62 27.1 2.95", "0.021 0.61 0.0068"],
  ["30 98 1", "70 98 1", "50 98 1"],
  ["99.99999 100 0", "0 0 0", "0 0 0"],
  ["0.00012 100 0", "0 0 0", "0 0 0"],
]

test "the charts' labels are whole and apart, at any scale" {
  set_time_limit(300s)
  tab = open_tab("/")
  tab.resize(each(360, 680, 1000), 800)
  for grading in gradings {
    for uncertainty in ["1", "0.01", "0.001", "0.00001"] {
      figures = grading.flat_map(it => it.words().list().map(grade => "_{grade}_{uncertainty}"))
      tab.visit("/#assays=100{figures.join("")}_end")
      for (panel, labels) in [
        ("#stories", ".tick"), ("#valley", ".tick"), ("#valley", ".level > span"),
      ] {
        frame = tab.bounding_box(css(panel))
        boxes = tab.bounding_boxes(css("{panel} {labels}"))
        expect boxes.size >= 2
        for i, box in boxes {
          expect frame.x <= box.x and box.x + box.width <= frame.x + frame.width
          if labels == ".tick" and i > 0 { expect boxes[i - 1].x + boxes[i - 1].width <= box.x }
        }
      }
    }
  }
}
