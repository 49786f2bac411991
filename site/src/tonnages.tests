// How tonnages are written, wherever they are on the page. `texts` gives every kind of space as an
// ordinary one, and `has_text` tells them apart.
import test_tabs { BrowserTab, css, open_tab }
import ./helpers { earlier_sheets, ore_fed }

with test_tabs

test "a space marks thousands, and a point marks decimals" {
  tab = open_tab("/")
  expect tab.texts(css(".concentrate .tonnes")) == ["2 476 t", "704.16 t", "671.5 t", "14.875 t"]
  expect tab.has_text(css(".feed .tint-iron"), "3\u{a0}449.3 t")
}

// Each figure that has a "t" after it, anywhere on the screen.
fn tonnages_shown(tab: BrowserTab) -> List<Text> {
  var found = List<Text>()
  for line in tab.screen().lines() {
    pieces = "{line} ".split_text(" t ").list()
    for before in pieces[..pieces.size - 1] {
      last_other = before.bytes.find_last_where(byte => byte is not '0'..='9' | '.' | ',' | ' ')
      figure = before[(last_other else -1) + 1..]
      found.push((figure.strip_prefix(", ") else figure).trim())
    }
  }

  found
}

// The digits before the point are in threes, and those after it are all together.
fn is_well_written(figure: Str) -> Bool {
  (whole, decimals) = figure.cut('.')
  groups = whole.split(' ').list()
  1 <= groups[0].size <= 3
    and groups[1..].all(group => group.size == 3)
    and "{groups.join("")}{decimals else ""}".bytes.all(byte => byte.is_digit())
}

test "every tonnage is written one way, whatever its size and however the feed was typed" {
  set_time_limit(300s)
  var feeds: List<Text> = ["0,01", "999", "1000", "0096000", "096 000", "1 000 000 000,00"]
  for digits in 1..=9 { feeds.push("{"123456789".first_bytes(digits)},25") }

  tab = open_tab("/")
  for typed in feeds {
    tab.type(ore_fed, typed)
    shown = tonnages_shown(tab)
    expect shown.size == 27 and shown.filter(it => not is_well_written(it)) == []

    tab.click("An ordinary shift")
    kept = Text(earlier_sheets(tab)[0].cut_text(" t").0)
    expect is_well_written(kept)
    expect kept.replace(" ", "").to_float() == typed.replace(" ", "").replace(",", ".").to_float()
  }
}

test "a note under the bands says which mark is which" {
  note = "A point marks decimals, and a space marks thousands."
  expect open_tab("/").has_text(css(".answer footer"), note)
}

test "on a phone, a billion tonnes aren't split between lines or cut off" {
  set_time_limit(120s)
  tab = open_tab("/")
  tab.type(ore_fed, "1 000 000 000")
  expect tab.texts(css(".tint-ore .tonnes")) == ["1 000 000 000 t", "25 795 196 t", "974 204 804 t"]
  for width in [320, 360, 390] {
    tab.resize(width, 740)
    expect not tab.overflows_horizontally(css("html, .summary, #closing dd"))
    panel = tab.bounding_box(css("#answer"))
    for it in tab.bounding_boxes(css(".label .tonnes, .summary strong")) {
      expect panel.x < it.x and it.x + it.width < panel.x + panel.width and it.height < 25.0
    }

    // A label that's too long for its column would run under its band.
    bands_begin = tab.bounding_box(css(".feed .tint-ore .edge")).x
    for it in tab.bounding_boxes(css(".feed .tonnes")) { expect it.x + it.width <= bands_begin }
  }
}
