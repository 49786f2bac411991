// Setting grades aside, starting each time from the ordinary shift.
import test_tabs { BrowserTab, css, open_tab, wait }
import ./helpers {
  answer_flags, answer_heading, brief_line, concentrate_tonnes, copied_address, copper_feed,
  download, fix_all, open_oldest_sheet, open_phone, streams, verdict_title,
}

with test_tabs

fn results(tab: BrowserTab) -> List<Text> { tab.texts(css("#answer, #stories, #valley, #closing")) }

fn sum(tab: BrowserTab, metal: Str) -> Text {
  shown = tab.texts(css("#closing .tint-{metal} dd")).join("")
  shown.replace("Concentrate ", "").replace("Waste ", "").replace("Feed ", "")
}

fn with_bad_copper_aside() -> BrowserTab {
  tab = open_tab("/")
  tab.type(copper_feed, "1.12")
  tab.click("Set aside copper in the feed")
  tab
}

fn with_molybdenum_aside() -> BrowserTab {
  tab = open_tab("/")
  for stream in streams {
    tab.type("Molybdenum grade in the {stream}", "")
    tab.type("Molybdenum uncertainty in the {stream}", "")
    tab.click("Set aside molybdenum in the {stream}")
  }

  tab
}

fn expect_copper_feed_inferred(tab: BrowserTab) {
  expect answer_heading(tab) == "89.3% of the copper reached the concentrate"
  expect tab.texts(css(".tint-ore .tonnes")) == ["96 000 t", "2 331 t", "93 669 t"]
  expect tab.texts(css(".tint-joint .caption p"))
    == ["Reconciled 2.43%, in a range of 2.07% to 2.80%"]
  expect tab.has_text(
    css(".verdict"),
    "The assays agree. Iron in the feed moved furthest, by 0.60 ",
  )
  expect sum(tab, "copper") == "661.91 t + 79.62 t = 741.53 t"
  expect answer_flags(tab) == [
    "Copper in the feed is set aside, and inferred as 0.772%. Its 95% range is 0.671% to 0.878%.",
  ]
}

fn expect_copper_suspected(tab: BrowserTab) {
  expect concentrate_tonnes(tab) == "3 398 t" and tab.has_text(css(".suspects"), "Check copper:")
  expect tab.count(css("#stories tbody tr")) == 3
}

test "a set-aside grade is inferred, whatever is in its fields" {
  tab = with_bad_copper_aside()
  expect_copper_feed_inferred(tab)
  expect tab.value(copper_feed) == "1.12" and tab.count(css(".dimmed")) == 2
  expect tab.count(css(".suspects, #stories table")) == 0

  before = results(tab)
  for text in ["5", "", "n/a"] {
    tab.type(copper_feed, text)
    tab.type("Copper uncertainty in the feed", text)
    expect results(tab) == before and tab.count(css(".advice, [aria-invalid=true]")) == 0
  }

  // Fixing one of the other two only narrows the range.
  tab.click("Fix copper in the concentrate")
  expect results(tab) == before.map(it => it.replace("0.671% to 0.878%", "0.672% to 0.877%"))
}

test "an inferred metal's bands and sum are marked, and no other's are" {
  tab = with_bad_copper_aside()
  expect tab.texts(css(".label:has(.inferred)")) == [
    "Copper 741.53 t inferred",
    "Copper 661.91 t 89.3% inferred",
    "Copper 79.62 t 10.7% inferred",
  ]

  expect tab.texts(css("#closing dt")) == ["All ore", "Copper inferred", "Iron", "Molybdenum"]
}

test "the marks are clear of the figures, however long those are" {
  set_time_limit(120s)
  tonnes = each("0.01", "1000000000")
  tab = open_tab(
    "/#assays={tonnes}_aside-blank_blank_90_1_95_1_aside-blank_blank_1_1_2_1_2_1_11_1_1_1_end"
  )
  for width in [320, 1000, 1366] {
    tab.resize(width, 740)
    wait(1s)
    marks = tab.bounding_boxes(css(".label .inferred"))
    expect marks.size == 6 and not tab.overflows_horizontally(css("html, .sheet"))
    for figure in tab.bounding_boxes(css(".label :is(.name, .tonnes, strong)")) {
      expect not marks.any(mark => mark.overlaps(figure))
    }
  }
}

test "only complete metals have a split in step 1 and a curve in step 2" {
  tab = with_bad_copper_aside()
  expect tab.texts(css(".story.tint-copper p"))
    == ["Copper No split of its own", "With a grade set aside, it has no say in the split."]
  expect tab.count(css("polyline")) == 3 and tab.count(css("polyline.tint-copper")) == 0
  expect tab.texts(css(".readout dt")) == ["Fe Iron", "Mo Molybdenum", "Total misfit"]
  expect tab.texts(css(".readout .total dd")) == ["0.76"]
}

test "a switch is saved, undone, cleared and kept like any edit" {
  tab = with_bad_copper_aside()
  tab.click("Undo")
  expect_copper_suspected(tab)
  tab.click("Redo")
  tab.reload()
  expect_copper_feed_inferred(tab)

  tab.click("A suspect sample")
  open_oldest_sheet(tab)
  expect_copper_feed_inferred(tab)
  tab.click("Clear")
  expect not tab.is_checked("Set aside copper in the feed")
}

test "a link carries the switch, and the figure behind it" {
  theirs = open_tab(copied_address(with_bad_copper_aside()), browser: "friend")
  expect_copper_feed_inferred(theirs)
  theirs.click("Set aside copper in the feed")
  expect_copper_suspected(theirs)
}

test "a link opens even if it differs only in a set-aside figure" {
  tab = with_bad_copper_aside()
  address = copied_address(tab)
  tab.type(copper_feed, "5")
  tab.visit(address)
  expect tab.value(copper_feed) == "1.12"
}

test "a product's grade is inferred, unless it would pass 0% or 100%" {
  tab = open_tab("/")
  tab.click("Set aside copper in the waste")
  expect answer_heading(tab) == "84.1% of the copper reached the concentrate"
  expect sum(tab, "copper") == "661.9 t + 125.3 t = 787.2 t"
  expect answer_flags(tab) == [
    "Copper in the waste is set aside, and inferred as 0.134%. Its 95% range is 0.0214% to 0.241%.",
  ]

  // Copper's waste couldn't be inferred at this split, but the other metals still have a misfit.
  tab.type("Split to try", "200")
  expect tab.count(css(".readout .tried .total")) == 1

  tab.type(copper_feed, "0.6")
  expect answer_heading(tab) == "Copper in the waste can't be inferred"
  expect tab.has_text(css("#answer"), "it would be below 0%")
  expect tab.count(css(".results .tonnes, .summary, #closing")) == 0

  for stream in ["waste", "concentrate"] { tab.click("Set aside copper in the {stream}") }
  tab.type(copper_feed, "8.2")
  expect answer_heading(tab) == "Copper in the concentrate can't be inferred"
  expect tab.has_text(css("#answer"), "it would be above 100%")
}

test "the range allows for the other two grades' errors, and not for what's behind the switch" {
  set_time_limit(120s)
  tab = open_tab("/")
  tab.click("Set aside iron in the concentrate")
  inferred = "Iron in the concentrate is set aside, and inferred as 29.0%."
  flag = "{inferred} Its 95% range is 20.9% to 37.0%."
  for (grade, uncertainty) in [("27.1", "0.4"), ("99", "5")] {
    tab.type("Iron grade in the concentrate", grade)
    tab.type("Iron uncertainty in the concentrate", uncertainty)
    expect answer_flags(tab).last() == flag
    expect download(tab).any(line => line.ends_with(",\"{flag}\""))
    tab.set_printing(true)
    expect answer_flags(tab).last() == flag
    tab.set_printing(false)
  }

  for stream in ["feed", "waste"] { tab.click("Fix iron in the {stream}") }
  expect answer_flags(tab).last() == "{inferred} Its 95% range is 27.8% to 30.2%."
}

test "where fixed grades set the split, there's a range until the other two are fixed as well" {
  tab = open_tab("/")
  fix_all(tab, "copper")
  tab.click("Set aside iron in the concentrate")
  inferred = "Iron in the concentrate is set aside, and inferred as 28.8%."
  expect answer_flags(tab) == ["{inferred} Its 95% range is 20.8% to 36.7%."]
  for stream in ["feed", "waste"] { tab.click("Fix iron in the {stream}") }
  expect answer_flags(tab) == [inferred]
}

test "a grade in any stream has a range, which stops at 0%" {
  (fed, aside, grade, range) = each(
    ("0.82", "copper in the feed", "0.772%", "0.671% to 0.878%"),
    ("0.82", "molybdenum in the concentrate", "0.553%", "0.466% to 0.641%"),
    ("0.75", "copper in the waste", "0.0620%", "0% to 0.170%"),
  )

  tab = open_tab("/")
  tab.type(copper_feed, fed)
  tab.click("Set aside {aside}")
  expect answer_flags(tab).map(it => Text(it.cut(',').1 else ""))
    == [" and inferred as {grade}. Its 95% range is {range}."]
}

test "a metal with no assays is left out" {
  tab = with_molybdenum_aside()
  expect answer_heading(tab) == "89.9% of the copper reached the concentrate"
  expect concentrate_tonnes(tab) == "2 495 t"
    and sum(tab, "copper") == "708.47 t + 79.43 t = 787.90 t"
  expect verdict_title(tab) == "The assays agree."
  expect answer_flags(tab) == ["Molybdenum is left out."]
  expect tab.count(css(".inferred")) == 0
  expect tab.count(css(":is(.diagram, #closing) .tint-iron")) == 6
  expect tab.count(css(":is(.diagram, #closing) .tint-molybdenum")) == 0
}

test "one complete metal is enough, and none isn't" {
  tab = with_molybdenum_aside()
  tab.click("Set aside iron in the feed")
  expect concentrate_tonnes(tab) == "2 492 t"
    and sum(tab, "iron") == "675.3 t + 2 758.5 t = 3 433.8 t"
  expect tab.has_text(
    css(".verdict"),
    "Nothing is left to cross-check. No measurement had to move.",
  )
  expect answer_flags(tab) == [
    "Iron in the feed is set aside, and inferred as 3.58%. Its 95% range is 3.44% to 3.72%.",
    "Molybdenum is left out.",
  ]

  tab.click("Set aside copper in the waste")
  expect answer_heading(tab) == "At least one metal needs all three grades"
  expect answer_flags(tab) == ["Molybdenum is left out."]
}

test "with copper left out its recovery is unknown, and its lab figures are still flagged" {
  tab = open_tab("/")
  tab.type(copper_feed, "0.085")
  tab.type("Copper grade in the waste", "0.82")
  for stream in ["feed", "waste"] { tab.click("Set aside copper in the {stream}") }
  expect answer_heading(tab) == "Copper's recovery is unknown"
    and concentrate_tonnes(tab) == "2 331 t"
  expect answer_flags(tab) == [
    "Copper is out of range. At 0.085%, the feed is leaner than both of its products (28.4% and 0.82%).",
    "Copper is left out.",
  ]

  tab.resize(360, 740)
  expect brief_line(tab) == "Split 2.43% · Copper's recovery is unknown"
}

test "the phone's line says when copper's recovery rests on an inferred grade" {
  (grade, line) = each(
    ("copper in the feed", "Split 2.43% · Copper recovery 89.3% (inferred)"),
    ("copper in the concentrate", "Split 2.43% · Copper recovery 89.9% (inferred)"),
    ("copper in the waste", "Split 2.43% · Copper recovery 84.1% (inferred)"),
    ("iron in the feed", "Split 2.58% · Copper recovery 89.8%"),
  )

  tab = open_phone()
  tab.click("Set aside {grade}")
  expect brief_line(tab) == line
}

test "a padlock and a switch each hold the other off" {
  tab = open_tab("/")
  for metal in ["copper", "iron"] {
    for stream in streams {
      tab.click("Fix {metal} in the {stream}")
      expect tab.is_disabled("Set aside {metal} in the {stream}")
    }
  }

  tab.click("Fix iron in the waste")
  tab.click("Set aside iron in the waste")
  expect tab.is_disabled("Fix iron in the waste")
  expect answer_flags(tab) == ["Iron in the waste is set aside, and inferred as 2.99%."]
}

test "two tabs can't fix a grade and set it aside at once" {
  tab = open_tab("/")
  tab.click("Fix copper in the feed")
  fixed = tab.stored(:local, "copper-sheet")
  tab.click("Undo")

  // The other tab has saved, and this one hasn't yet heard.
  tab.store(:local, "copper-sheet", fixed, is_heard: false)
  tab.click("Set aside copper in the feed")
  expect tab.is_checked("Fix copper in the feed")
    and not tab.is_checked("Set aside copper in the feed")
}

test "the download has an inferred grade as the adjusted one, and its flag on the feed's row" {
  tab = open_tab("/")
  tab.click("Set aside copper in the waste")
  expect download(tab)[4..7] == [
    "Copper,Feed,787.2,100.0,0.82,0.015,0.82,0.00,\"{answer_flags(tab)[0]}\"",
    "Copper,Concentrate,661.9,84.1,28.4,0.3,28.4,0.00,",
    "Copper,Waste,125.3,15.9,0.085,set aside,0.134,,",
  ]
}

test "the download keeps the rows of a metal that's left out, with no worked figures" {
  tab = with_molybdenum_aside()
  expect download(tab)[10..] == [
    "Molybdenum,Feed,,,,set aside,,,Molybdenum is left out.",
    "Molybdenum,Concentrate,,,,set aside,,,",
    "Molybdenum,Waste,,,,set aside,,,",
  ]

  tab.type("Molybdenum grade in the waste", "0.0068")
  tab.type("Molybdenum uncertainty in the waste", "0.0005")
  tab.click("Set aside molybdenum in the waste")
  expect download(tab)[12] == "Molybdenum,Waste,,,0.0068,0.0005,,,"
}
