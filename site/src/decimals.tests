// Choosing the decimals of the tonnages.
import test_tabs { BoundingBox, BrowserTab, css, open_tab }
import ./helpers {
  brief_line, concentrate_tonnes, copied_address, download, earlier_sheets, open_example,
  open_oldest_sheet, ore_fed,
}

with test_tabs

fn choose(tab: BrowserTab, choice: Str) { tab.type("Tonnages", choice) }

fn open_with_choice(title: Str, choice: Str) -> BrowserTab {
  tab = open_example(title)
  choose(tab, choice)
  tab
}

// A line of the CSV, as its Tonnes and then the rest of it.
fn tonnes_and_rest(line: Str) -> (Text, Text) {
  cells = line.split(',').list()
  (Text(cells[2]), "{cells[..2].join(",")},{cells[3..].join(",")}")
}

// The bands, step 4 and the CSV all have these figures, for the feed, the concentrate and the
// waste.
fn expect_tonnes(tab: BrowserTab, material: Str, wanted: [Str; 3]) {
  (feed, concentrate, waste) = (wanted[0], wanted[1], wanted[2])
  expect tab.texts(css(".tint-{material} .tonnes")) == wanted.map(it => "{it} t")
  expect tab.texts(css("#closing .tint-{material} dd > *"))
    == ["Concentrate {concentrate} t", "+ Waste {waste} t", "= Feed {feed} t"]

  rows = download(tab).filter(line => line.cut(',').0.lower_ascii().ends_with(material))
  expect rows.map(line => tonnes_and_rest(line).0) == wanted.map(it => it.replace(" ", ""))
}

test "there are five choices, and the page starts on Automatic" {
  tab = open_tab("/")
  expect tab.texts(css(".sharing option"))
    == ["Automatic", "Whole tonnes", "1 decimal", "2 decimals", "3 decimals"]
  expect tab.value("Tonnages") == "automatic"
}

test "whole tonnes are rounded from the balance, and not from Automatic's figures" {
  tab = open_with_choice("A suspect sample", "Whole tonnes")
  expect_tonnes(tab, "ore", ["96 000", "2 586", "93 414"])
  expect_tonnes(tab, "copper", ["807", "729", "78"])
  expect_tonnes(tab, "iron", ["3 464", "701", "2 763"])
  expect_tonnes(tab, "molybdenum", ["24", "17", "7"])
  expect tab.texts(css(".answer h2 em")) == ["90.3%"]

  choose(tab, "Automatic")
  expect_tonnes(tab, "iron", ["3 464.5", "701.0", "2 763.5"])
}

test "two decimals keep their trailing zeros" {
  tab = open_with_choice("A suspect sample", "2 decimals")
  expect tab.texts(css(".summary")) == [
    "Of 96 000.00 t of ore, 2 586.06 t (2.69%) became concentrate and 93 413.94 t (97.31%) went to waste.",
  ]

  expect_tonnes(tab, "iron", ["3 464.49", "701.02", "2 763.47"])
  expect_tonnes(tab, "molybdenum", ["24.10", "16.86", "7.24"])
}

test "a half goes up, and Ore fed stays as it was typed" {
  tab = open_with_choice("Fixed by the umpire", "3 decimals")
  expect_tonnes(tab, "copper", ["835.200", "755.373", "79.827"])

  choose(tab, "Whole tonnes")
  tab.type(ore_fed, "96000.5")
  expect_tonnes(tab, "ore", ["96 001", "2 660", "93 341"])
  expect tab.value(ore_fed) == "96000.5"

  tab.click("An ordinary shift")
  expect earlier_sheets(tab) == ["96 000.5 t · Cu 0.87 · Fe 3.62 · Mo 0.021"]
}

test "an inferred metal has the chosen decimals, and its grade keeps its own" {
  set_time_limit(120s)
  tab = open_with_choice("An ordinary shift", "1 decimal")
  tab.click("Set aside copper in the feed")
  expect_tonnes(tab, "copper", ["741.5", "661.9", "79.6"])
  expect_tonnes(tab, "molybdenum", ["20.4", "14.1", "6.3"])
  expect tab.count(css(".tint-copper .inferred")) == 4
  expect tab.has_text(css("#answer .flag"), "inferred as 0.772%.")

  tab.resize(360, 740)
  expect brief_line(tab) == "Split 2.43% · Copper recovery 89.3% (inferred)"
}

fn outlines(tab: BrowserTab, material: Str) -> List<Text?> {
  ["concentrate", "waste"].map(to => tab.attribute(css(".to-{to}.tint-{material} .body"), "d"))
}

test "a tonnage that's too small to show is zero, and keeps its band and its share" {
  tab = open_tab("/")
  tab.type(ore_fed, "10")
  drawn = outlines(tab, "molybdenum")
  choose(tab, "1 decimal")
  expect_tonnes(tab, "ore", ["10.0", "0.3", "9.7"])
  expect_tonnes(tab, "molybdenum", ["0.0", "0.0", "0.0"])
  expect outlines(tab, "molybdenum") == drawn
  expect tab.texts(css(".concentrate .tint-molybdenum strong")) == ["70.7%"]
}

// What the page and the CSV say, apart from their tonnages.
fn all_but_tonnages(tab: BrowserTab) -> List<Text> {
  tab.texts(css(".answer h2, #answer .flag, .verdict, .suspects, .label > :not(.tonnes)"))
    + tab.texts(css(".summary strong")).map(it => Text(it.cut('(').1 else panic("it has a share")))
    + tab.texts(css("#stories, #valley, #adjustments"))
    + download(tab).map(line => tonnes_and_rest(line).1)
}

test "the choice changes no split, percentage, grade, flag or verdict" {
  tab = open_tab("/")
  tab.click(each("A suspect sample", "Iron out of range", "Set aside copper in the waste"))
  before = all_but_tonnages(tab)
  for choice in ["Whole tonnes", "1 decimal", "2 decimals", "3 decimals"] {
    choose(tab, choice)
    expect all_but_tonnages(tab) == before
  }
}

test "the choice is saved and shared by the tabs, and isn't part of the sheet" {
  tab = open_with_choice("Fixed by the umpire", "1 decimal")
  tab.reload()
  other = open_tab("/")
  expect concentrate_tonnes(tab) == "2 659.8 t" and concentrate_tonnes(other) == "2 659.8 t"
  expect tab.value("Tonnages") == "one" and other.value("Tonnages") == "one"

  tab.click("A suspect sample")
  expect concentrate_tonnes(tab) == "2 586.1 t"
  tab.click("Undo")
  expect concentrate_tonnes(tab) == "2 659.8 t"

  address = copied_address(tab)
  fresh = open_tab(address, browser: "fresh")
  expect concentrate_tonnes(fresh) == "2 660 t" and fresh.value("Tonnages") == "automatic"

  for target in ["Clear", "A suspect sample"] { tab.click(target) }
  expect concentrate_tonnes(tab) == "2 586.1 t"
  tab.visit(address)
  expect concentrate_tonnes(tab) == "2 659.8 t"
}

test "an earlier sheet opens with today's choice, and not the one that it was put away with" {
  tab = open_with_choice("Fixed by the umpire", "3 decimals")
  tab.type(ore_fed, "96000.5")
  tab.click("An ordinary shift")
  choose(tab, "1 decimal")
  open_oldest_sheet(tab)
  expect_tonnes(tab, "ore", ["96 000.5", "2 659.8", "93 340.7"])
}

test "a choice in either tab shows in both, and neither adds to Undo nor empties it" {
  (first, second) = (open_tab("/"), open_tab("/"))
  choose(first, "3 decimals")
  expect first.is_disabled("Undo") and second.value("Tonnages") == "three"

  first.click("Fixed by the umpire")
  choose(second, "1 decimal")
  expect concentrate_tonnes(first) == "2 659.8 t" and first.value("Tonnages") == "one"
  first.click("Undo")
  expect concentrate_tonnes(first) == "2 476.3 t" and concentrate_tonnes(second) == "2 476.3 t"
}

test "a saved sheet with no choice beside it, or one that can't be read, opens on Automatic" {
  tab = open_with_choice("Fixed by the umpire", "1 decimal")
  tab.store(:local, "copper-tonnage-decimals", each(none, some("\"seven\"")), is_heard: false)
  tab.reload()
  expect concentrate_tonnes(tab) == "2 660 t" and tab.value("Tonnages") == "automatic"
}

test "the choice still works when nothing can be saved" {
  tab = open_tab("/")
  tab.set_storage_full(true)
  choose(tab, "1 decimal")
  expect concentrate_tonnes(tab) == "2 476.3 t"
}

test "the printout has the chosen figures, and no control" {
  set_time_limit(120s)
  tab = open_with_choice("A suspect sample", "2 decimals")
  figures = css(".summary, .label, #closing dd")
  on_screen = tab.texts(figures)
  expect tab.is_visible("Tonnages") and on_screen.has("Iron 3 464.49 t")
  tab.set_printing(true)
  expect tab.texts(figures) == on_screen and not tab.is_visible("Tonnages")
}

const billion_tonnes = "/#assays=1000000000_2.9_0.015_20_0.3_1_0.004_4.8_0.08_30_0.4_2_0.07"
  + "_0.109_0.001_1_0.02_0.01_0.0005_end"

// Nearly all of the ore is molybdenum, which has the longest name, and it's inferred too. Nearly
// all of both is waste, which makes the longest shares.
const longest_labels = "/#assays=1000000000_0.00001_fixed_100_fixed_0_fixed_0_0.1_0_0.1_0_0.1"
  + "_aside-blank_blank_1_0.1_99_0.1_end"

fn right(box: BoundingBox) -> F64 { box.x + box.width }

// Each piece of text is on one line, inside its panel, and clear of the others and of the bands.
fn expect_room_for_every_figure(tab: BrowserTab) {
  expect not tab.overflows_horizontally(css("html, .summary, #closing dd"))
  drawing = tab.bounding_box(css(".diagram svg"))
  expect drawing.width >= 20.0

  // In step 4, a tonnage may go on the line below its stream's name.
  for (panel, parts, tallest) in [
    ("#answer", ":is(.label > :not(.edge), .summary strong)", 25.0),
    ("#closing", "dd > *", 55.0),
  ] {
    frame = tab.bounding_box(css(panel))
    boxes = tab.bounding_boxes(css("{panel} {parts}"))
    expect boxes.size >= 12
    for i, box in boxes {
      expect frame.x < box.x and right(box) < right(frame) and box.height < tallest
      expect not box.overlaps(drawing) and boxes[..i].filter(it => it.overlaps(box)) == []
    }
  }
}

fn expect_room_everywhere(tab: BrowserTab) {
  // At 600 pixels the bands only just have their wide labels, and at 992 the sheet moves beside
  // them.
  for width in [320, 360, 390, 600, 992, 1280] {
    tab.resize(width, 800)
    expect_room_for_every_figure(tab)
  }

  tab.resize(680, 1009)  // This is A4, inside margins of 15 mm.
  tab.set_printing(true)
  expect_room_for_every_figure(tab)
}

test "a billion tonnes to three decimals fit on a desk, a phone and A4" {
  set_time_limit(120s)
  tab = open_tab(billion_tonnes)
  choose(tab, "3 decimals")
  expect_tonnes(tab, "ore", ["1 000 000 000.000", "100 000 000.000", "900 000 000.000"])
  expect_room_everywhere(tab)
}

test "so do the longest labels" {
  set_time_limit(120s)
  tab = open_tab(longest_labels)
  choose(tab, "3 decimals")
  expect tab.texts(css(".waste .tint-molybdenum"))
    == ["Molybdenum 989 999 901.000 t 100.00000% inferred"]
  expect_room_everywhere(tab)
}
