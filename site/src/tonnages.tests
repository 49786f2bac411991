// How tonnages are written, wherever they are on the page. A test reads every kind of space as an
// ordinary one, so it's tally.stet that says which kind this is.
import test_tabs { BrowserTab, css, open_tab, role }

with test_tabs

const ore_fed = "Ore fed, in tonnes"

test "a space marks thousands, and a point marks decimals" {
  tab = open_tab("/")
  expect tab.texts(css(".concentrate .tonnes")) == ["2 476 t", "704.16 t", "671.5 t", "14.875 t"]
}

test "Ore fed takes any of four spaces between its thousands" {
  tab = open_tab("/")
  answer = tab.texts(css(".summary, .tonnes"))
  tab.type(ore_fed, "")
  tab.paste(ore_fed, "96{each(" ", "\u{a0}", "\u{2009}", "\u{202f}")}000")
  expect tab.texts(css(".advice")) == [] and tab.texts(css(".summary, .tonnes")) == answer
}

// Each figure that has a "t" after it, anywhere on the screen.
fn tonnages_shown(tab: BrowserTab) -> List<Text> {
  var found = List<Text>()
  for line in tab.screen().lines() {
    pieces = "{line} ".split_text(" t ").list()
    for before in pieces[..pieces.size - 1] {
      last_other = before.bytes.find_last_where(byte => byte is not '0'..='9' | '.' | ',' | ' ')
      figure = before[(last_other else -1) + 1..]
      found.push((figure.strip_prefix(", ") else figure).trim())
    }
  }

  found
}

// The digits before the point are in threes, and those after it are all together.
fn is_well_written(figure: Str) -> Bool {
  (whole, decimals) = figure.cut('.')
  groups = whole.split(' ').list()
  1 <= groups[0].size <= 3
    and groups[1..].all(group => group.size == 3)
    and "{groups.join("")}{decimals else ""}".bytes.all(byte => byte.is_digit())
}

test "every tonnage is written one way, whatever its size and however the feed was typed" {
  set_time_limit(300s)
  var feeds: List<Text> = ["0,01", "999", "1000", "0096000", "9 6000", "1 000 000 000,00"]
  for digits in 1..=9 { feeds.push("{"123456789".first_bytes(digits)},25") }

  tab = open_tab("/")
  for typed in feeds {
    tab.type(ore_fed, typed)
    shown = tonnages_shown(tab)
    expect shown.size == 27 and shown.filter(it => not is_well_written(it)) == []

    for target in ["An ordinary shift", "Earlier sheets"] { tab.click(target) }
    kept = Text(tab.texts(role(:menuitem))[0].cut_text(" t").0)
    expect is_well_written(kept)
    expect kept.replace(" ", "").to_float() == typed.replace(" ", "").replace(",", ".").to_float()
    tab.press("escape")
  }
}
