// How tonnages are written, wherever they are on the page. `texts` gives every kind of space as an
// ordinary one, and `has_text` tells them apart.
import test_tabs { BrowserTab, css, open_tab }
import ./helpers { damaged, earlier_sheets, ore_fed }

with test_tabs

const unreadable = "{ore_fed} should be written like 96000, 96 000 or 12.5, with at most 2 decimals. Only a space can mark thousands."

test "a space marks thousands, and a point marks decimals" {
  tab = open_tab("/")
  expect tab.texts(css(".concentrate .tonnes")) == ["2 476 t", "704.16 t", "671.5 t", "14.875 t"]
  expect tab.has_text(css(".feed .tint-iron"), "3\u{a0}449.3 t")
}

test "Ore fed takes any of four spaces between its thousands" {
  tab = open_tab("/")
  answer = tab.texts(css(".summary, .tonnes"))
  tab.type(ore_fed, "")
  tab.paste(ore_fed, "96{each(" ", "\u{a0}", "\u{2009}", "\u{202f}")}000")
  expect tab.texts(css(".advice")) == [] and tab.texts(css(".summary, .tonnes")) == answer
}

test "a space that doesn't mark thousands is refused, in a saved sheet too" {
  typed = each("2500 2400", "9 6000", "96 00", "1000 000", "12 5", "96 000. 5")
  tab = open_tab("/")
  tab.type(ore_fed, typed)
  for _ in 0..2 {
    expect tab.texts(css(".advice")) == [unreadable] and tab.count(css(".summary")) == 0
    expect tab.value(ore_fed) == typed
    tab.reload()
  }
}

test "a space that could mark thousands does, and one at either end is ignored" {
  (typed, read) = each(
    ("96 000", "96 000"),
    (" 96000 ", "96 000"),
    ("1 000 000", "1 000 000"),
    ("96 000,5", "96 000.5"),
    ("250 240", "250 240"),
  )

  tab = open_tab("/")
  tab.type(ore_fed, typed)
  expect tab.texts(css(".feed .tint-ore .tonnes")) == ["{read} t"]
}

test "a link with two tonnages is damaged, and one with thousands marked isn't" {
  (start, grades) = ("/{each("#", "?")}assays=", "{"_2_0.1_4_0.1_1_0.1".repeat(3)}_end")
  tab = open_tab("{start}2500%202400{grades}")
  expect tab.is_visible(damaged)
  expect tab.value(ore_fed) == "96000" and tab.is_disabled("Undo")
  tab.visit("{start}2%20500{grades}")
  expect tab.value(ore_fed) == "2 500"
}

// Each figure that has a "t" after it, anywhere on the screen.
fn tonnages_shown(tab: BrowserTab) -> List<Text> {
  var found = List<Text>()
  for line in tab.screen().lines() {
    pieces = "{line} ".split_text(" t ").list()
    for before in pieces[..pieces.size - 1] {
      last_other = before.bytes.find_last_where(byte => byte is not '0'..='9' | '.' | ',' | ' ')
      figure = before[(last_other else -1) + 1..]
      found.push((figure.strip_prefix(", ") else figure).trim())
    }
  }

  found
}

// The digits before the point are in threes, and those after it are all together.
fn is_well_written(figure: Str) -> Bool {
  (whole, decimals) = figure.cut('.')
  groups = whole.split(' ').list()
  1 <= groups[0].size <= 3
    and groups[1..].all(group => group.size == 3)
    and "{groups.join("")}{decimals else ""}".bytes.all(byte => byte.is_digit())
}

test "every tonnage is written one way, whatever its size and however the feed was typed" {
  set_time_limit(300s)
  var feeds: List<Text> = ["0,01", "999", "1000", "0096000", "096 000", "1 000 000 000,00"]
  for digits in 1..=9 { feeds.push("{"123456789".first_bytes(digits)},25") }

  tab = open_tab("/")
  for typed in feeds {
    tab.type(ore_fed, typed)
    shown = tonnages_shown(tab)
    expect shown.size == 27 and shown.filter(it => not is_well_written(it)) == []

    tab.click("An ordinary shift")
    kept = Text(earlier_sheets(tab)[0].cut_text(" t").0)
    expect is_well_written(kept)
    expect kept.replace(" ", "").to_float() == typed.replace(" ", "").replace(",", ".").to_float()
  }
}

test "a note under the bands says which mark is which" {
  note = "A point marks decimals, and a space marks thousands."
  expect open_tab("/").has_text(css(".answer footer"), note)
}

test "a point or a comma between thousands is refused, and isn't repeated as a tonnage" {
  tab = open_tab("/")
  tab.type(ore_fed, each("96,000", "96.000"))
  expect tab.count(css(".summary")) == 0
  expect tab.texts(css(".advice")) == [unreadable]

  tab.click("An ordinary shift")
  expect earlier_sheets(tab) == ["? t · Cu 0.82 · Fe 3.62 · Mo 0.021"]
}

test "the limit on Ore fed is written as a tonnage is" {
  tab = open_tab("/")
  tab.type(ore_fed, "1 000 000 001")
  expect tab.texts(css(".advice")) == ["Ore fed, in tonnes has to be from 0.01 to 1 000 000 000."]
}

test "on a phone, a billion tonnes aren't split between lines or cut off" {
  set_time_limit(120s)
  tab = open_tab("/")
  tab.type(ore_fed, "1 000 000 000")
  expect tab.texts(css(".tint-ore .tonnes")) == ["1 000 000 000 t", "25 795 196 t", "974 204 804 t"]
  for width in [320, 360, 390] {
    tab.resize(width, 740)
    expect not tab.overflows_horizontally(css("html, .summary, #closing dd"))
    panel = tab.bounding_box(css("#answer"))
    for it in tab.bounding_boxes(css(".label .tonnes, .summary strong")) {
      expect panel.x < it.x and it.x + it.width < panel.x + panel.width and it.height < 25.0
    }

    // A label that's too long for its column would run under its band.
    bands_begin = tab.bounding_box(css(".feed .tint-ore .edge")).x
    for it in tab.bounding_boxes(css(".feed .tonnes")) { expect it.x + it.width <= bands_begin }
  }
}
