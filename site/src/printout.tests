// The page with its print styles. A test's tab isn't cut into sheets, so these measure whether each
// panel would fit on one.
import test_tabs { BoundingBox, BrowserTab, css, open_tab }
import ./helpers { damaged, open_example }

with test_tabs

// The pixels that are left inside margins of 15 mm.
table Paper | width: Int | height: Int {
  a4        | 680        | 1009
  letter    | 702        | 942
}

fn start_printing(tab: BrowserTab, paper: Paper = :a4) {
  tab.resize(paper.width, paper.height)
  tab.set_printing(true)
}

fn is_printed(tab: BrowserTab, selector: Str) -> Bool {
  boxes = tab.bounding_boxes(css(selector))
  boxes.size == tab.count(css(selector)) > 0
    and boxes.all(box => box.width > 1.0 and box.height > 1.0)
}

fn expect_it_fits(tab: BrowserTab, paper: Paper) {
  expect not tab.overflows_horizontally(css("html"))
  for panel in tab.bounding_boxes(css(".panel")) { expect panel.height <= F64(paper.height) }

  // A box that scrolls on a screen is just cut off on paper.
  for (panel, parts) in [
    (".sheet", "input"),
    ("#answer", ":is(.name, .tonnes, strong)"),
    ("#stories", "td"),
    ("#adjustments", ":is(td, .sigmas > span)"),
    ("#closing", "dd > *"),
  ] {
    if tab.count(css("{panel} {parts}")) == 0 { continue }
    frame = tab.bounding_box(css(panel))
    for part in tab.bounding_boxes(css("{panel} {parts}")) {
      expect frame.x <= part.x and part.x + part.width <= frame.x + frame.width
    }
  }
}

test "the printout has the sheet, the answer and all of the working" {
  set_time_limit(120s)
  tab = open_example("Iron out of range")
  tab.click("Fix copper in the feed")
  figures = css(":is(.answer h2, .summary, .label, .caption, td, dd)")
  on_screen = tab.texts(figures)
  start_printing(tab)
  expect tab.texts(figures) == on_screen
  for part in [
    "h1", ".sheet input", ".locked svg", ".sheet .flag", "#answer .flag", ".answer h2", ".summary",
    ".verdict", ".ribbon .body", ".label .tonnes", ".caption", ".plot svg", ".ball", ".readout dd",
    "td", "#closing dd", ".answer footer small",
  ] {
    expect (part, is_printed(tab, part)) == (part, true)
  }
}

test "the printout has the suspects, and all that comes of setting a grade aside" {
  set_time_limit(120s)
  tab = open_example("A suspect sample")
  start_printing(tab)
  expect is_printed(tab, ".suspects") and is_printed(tab, "#stories td")

  tab.set_printing(false)
  tab.click("Set aside molybdenum in the feed")
  start_printing(tab)
  for part in ["[role=switch]", ".dimmed", "#answer .flag", ".inferred"] {
    expect (part, is_printed(tab, part)) == (part, true)
  }

  expect tab.is_visible(css("td", text: "set aside"))
}

test "the printout leaves out what only works on a screen" {
  set_time_limit(120s)
  tab = open_tab("/#assays=damaged")
  controls: List<Text> = [
    "Print",
    "Copy link",
    "Download CSV",
    "Undo",
    "Clear",
    "A suspect sample",
    "See the working",
    "Drag across the chart to try another.",
    "Back to the answer",
    damaged,
  ]

  expect controls.filter(it => tab.is_visible(it)) == controls
  start_printing(tab)
  expect controls.filter(it => tab.is_visible(it)) == []
  expect not tab.is_visible(css(".glance"))
}

test "the printout shows the answer, and not a split that was being tried" {
  set_time_limit(120s)
  tab = open_tab("/")
  for _ in 0..2 {
    tab.type("Split to try", "130")
    expect tab.texts(css(".readout h3")) == ["Trying 2.80%"]
    start_printing(tab)
    expect tab.texts(css(".readout :is(h3, p)"))
      == ["The answer, 2.58%", "Molybdenum in the feed moves furthest here, by +0.90σ."]
    tab.set_printing(false)
  }
}

// The browser lays out the paper before the Print button's handler has ended, and so before the
// page can hear that it's printing. Trying a split once the print styles are on is just like that.
test "the printout has the answer, even if the page isn't told that it's printing" {
  set_time_limit(120s)
  tab = open_tab("/")
  start_printing(tab)
  tab.type("Split to try", "200")
  expect tab.texts(css(".readout :is(h3, .total dd, p)"))
    == ["The answer, 2.58%", "1.50", "Molybdenum in the feed moves furthest here, by +0.90σ."]
  tab.set_printing(false)
  expect tab.texts(css(".readout h3")) == ["Trying 3.50%"]
}

// The words on the paper, and where the marks on step 2's chart are.
fn paper(tab: BrowserTab) -> (List<Text>, List<BoundingBox>) {
  plot = tab.bounding_box(css(".plot"))
  marks = tab.bounding_boxes(css(".cursor, .ball")).filter(box => box.width > 0.0)
  (tab.texts(css("body")), marks.map(box => BoundingBox { ..box, y: (box.y - plot.y).round_to(1) }))
}

test "wherever the slider is, the paper is the same as if it had never been touched" {
  set_time_limit(300s)
  tab = open_tab("/")
  tab.click(each("An ordinary shift", "A suspect sample", "Fixed by the umpire"))
  start_printing(tab)
  untouched = paper(tab)
  expect untouched.0[0].contains("The answer, ") and untouched.1.size == 2
  for step in 0..=200 by 25 {
    tab.type("Split to try", "{step}")
    expect paper(tab) == untouched
  }
}

test "the Print button starts the printing" {
  set_time_limit(120s)
  tab = open_tab("/")
  tab.set_printing(false)  // This runs the test in Chromium, which can print.
  tab.type("Split to try", "130")
  tab.click("Print")

  // Only the browser's notice that it's about to print puts the slider back.
  expect tab.texts(css(".readout h3")) == ["The answer, 2.58%"]
}

test "a refusal is printed with its reason, and with no tonnage" {
  set_time_limit(120s)
  tab = open_example("Swapped labels")
  start_printing(tab)
  expect tab.is_visible("No real split fits these assays") and is_printed(tab, ".no-answer p")
  expect tab.count(css(".results .tonnes")) == 0
  expect_it_fits(tab, :a4)
}

// The most tonnes, the most decimals, five flags, and moves of millions of sigmas.
const longest = "/#assays=999999999.99"
  + "_45.67891_0.00001_98.76543_0.00001_10.12345_0.00001"
  + "_99.99999_0.00003_49.99999_0.00003_49.99998_0.00003"
  + "_0.00001_0.00003_60.12345_0.00003_60.12346_0.00003_end"

// Two inferred grades make seven flags.
const longest_inferred = longest
  .replace("_99.99999_", "_aside-99.99999_")
  .replace("_0.00001_0.00003_60", "_aside-0.00001_0.00003_60")

test "each panel fits on a sheet, even with the longest figures" {
  set_time_limit(120s)
  open_tab("/").type("Tonnages", each("Automatic", "3 decimals"))  // The later tabs share this.
  for address in ["/", longest, longest_inferred] {
    tab = open_tab(address)
    for paper in Paper.all {
      start_printing(tab, paper)
      expect tab.count(css(".panel")) == 6
      expect_it_fits(tab, paper)
    }
  }
}
