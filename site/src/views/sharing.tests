import test_tabs { BrowserTab, css, open_tab, wait }
import ../helpers {
  copied_address, copper_feed, damaged, download, earlier_sheets, open_example, ordinary_title,
  ore_fed, type_grades,
}
import ../rules/assay { Metal, Sample, Stream }
import ../rules/balance { reconcile }
import ../rules/samples { FullSample, address_of, likely_sample, with_aside }
import ../rules/sheet { Entry, Field, Sheet }

with test_tabs

test "a link shows a friend the same answer, and then gets out of the way" {
  mine = open_example("Fixed by the umpire")
  theirs = open_tab("/", browser: "friend")
  theirs.type(ore_fed, "777")
  theirs.visit(copied_address(mine))
  expect theirs.texts(css(".label")) == mine.texts(css(".label"))
  expect theirs.is_checked("Fix copper in the feed") and theirs.address() == "/"

  theirs.click("Undo")
  theirs.reload()
  expect theirs.value(ore_fed) == "777"
}

test "a damaged link changes nothing" {
  tab = open_tab("/")
  address = copied_address(tab)
  tab.type(ore_fed, "777")
  tab.visit(address.first_bytes(address.size - 6))
  expect tab.is_visible(damaged)
  expect tab.value(ore_fed) == "777"
}

test "the download has the figures that are on the page" {
  tab = open_tab("/")
  expect download(tab) == [
    "Material,Stream,Tonnes,Share %,Lab grade %,Uncertainty,Adjusted grade %,Moved (sigmas),Notes",
    "All ore,Feed,96000,100.00,,,,,The assays agree.",
    "All ore,Concentrate,2476,2.58,,,,,",
    "All ore,Waste,93524,97.42,,,,,",
    "Copper,Feed,783.88,100.0,0.82,0.015,0.81654,-0.23,",
    "Copper,Concentrate,704.16,89.8,28.4,0.3,28.436,0.12,",
    "Copper,Waste,79.72,10.2,0.085,0.004,0.08524,0.06,",
    "Iron,Feed,3449.3,100.0,3.62,0.08,3.5930,-0.34,",
    "Iron,Concentrate,671.5,19.5,27.1,0.4,27.117,0.04,",
    "Iron,Waste,2777.8,80.5,2.95,0.07,2.9701,0.29,",
    "Molybdenum,Feed,21.028,100.0,0.021,0.001,0.02190,0.90,",
    "Molybdenum,Concentrate,14.875,70.7,0.61,0.02,0.6007,-0.47,",
    "Molybdenum,Waste,6.153,29.3,0.0068,0.0005,0.006580,-0.44,",
  ]

  expect tab.downloads().map(file => file.name) == ["metal-balance.csv"]
}

test "a link to the assays that are already here leaves the sheet as it was typed" {
  tab = open_tab("/")
  tab.type(copper_feed, "0,820")
  address = copied_address(tab)
  tab.reload()  // This leaves nothing to undo.
  tab.visit(address)
  expect tab.value(copper_feed) == "0,820" and tab.is_disabled("Undo")
}

test "the download gives no share of a metal that isn't there" {
  tab = open_tab("/")
  type_grades(tab, "Copper", ["0", "0", "0"])
  expect download(tab)[5] == "Copper,Concentrate,0,,0,0.3,0.000,0.00,"
}

test "the download flags a feed that's out of range" {
  tab = open_example("Iron out of range")
  flagged = download(tab).filter(line => line.contains("out of range"))
  expect flagged.size == 1 and flagged[0].starts_with("Iron,Feed,")
}

test "the download gives no sign to a move that rounds to nothing" {
  tab = open_tab("/")
  tab.type("Iron uncertainty in the concentrate", "0.001")
  tab.type("Iron grade in the feed", "3.5")
  expect download(tab)[8].ends_with(",27.1,0.001,27.10000,0.00,")
}

test "the download says which grades are fixed, in a complete metal and in an inferred one" {
  tab = open_example("Fixed by the umpire")
  complete = download(tab)
  expect complete[4] == "Copper,Feed,835.20,100.0,0.87,fixed,0.87,0.00,"
  expect complete[6] == "Copper,Waste,79.83,9.6,0.085,0.004,0.08552,0.13,"
  tab.click("Set aside copper in the waste")
  expect download(tab)[5..7] == [
    "Copper,Concentrate,661.9,79.3,28.4,fixed,28.4,0.00,",
    "Copper,Waste,173.3,20.7,0.085,set aside,0.185,,",
  ]
}

test "the download flags a stream that's too full on the ore's row, and swapped labels on copper's" {
  tab = open_tab("/")
  row = "All ore,Concentrate,2289,2.38,,,,,"
  tab.type("Iron grade in the concentrate", "71")
  expect download(tab)[2] == "{row}The three grades in the concentrate add up to more than 100%."
  tab.type("Iron grade in the concentrate", "70.99")
  expect download(tab)[2]
    == "{row}\"Once adjusted, the three metals in the concentrate weigh more than the whole of it, so this answer can't be right.\""

  tab.type("Iron grade in the concentrate", "27.1")
  type_grades(tab, "Copper", ["0.82", "0.085", "0.9"])
  flagged = download(tab).filter(line => line.contains("Check whether their labels were swapped."))
  expect flagged.size == 1 and flagged[0].starts_with("Copper,Concentrate,")
}

const richer_feed = "assays=96000_0.87_0.015_28.4_0.3_0.085_0.004_3.62_0.08_27.1_0.4_2.95_0.07"
  + "_0.021_0.001_0.61_0.02_0.0068_0.0005_end"

fn expect_richer_feed(tab: BrowserTab) {
  expect tab.texts(css(".answer h2 em, .concentrate .tint-ore .tonnes")) == ["90.4%", "2 630 t"]
  expect tab.address() == "/"
}

test "a copied link has its assays after a #, which a browser doesn't send" {
  tab = open_tab("/")
  tab.type(copper_feed, "0.87")
  expect copied_address(tab) == "/#{richer_feed}"
}

test "a link opens in a fresh browser, and so does an older one with a ?" {
  expect_richer_feed(open_tab("/{each("#", "?")}{richer_feed}"))
}

test "any copied link asks the host for just the page, and gives back its sample" (
  drawn: FullSample,
) {
  set_time_limit(300s)
  sample = drawn.sample()
  if reconcile(sample) is :refused(_) { return }

  address = copied_address(open_tab(address_of(sample)))
  expect address.cut('#').0 == "/"
  expect sheet_in(open_tab(address, browser: "friend")).sample() == sample
}

fn sheet_in(tab: BrowserTab) -> Sheet {
  var found = Sheet { tonnes: tab.value(Field.tonnes.label()) }
  for metal in Metal.all {
    for stream in Stream.all {
      found.entry(metal, stream) = Entry {
        grade: tab.value(Field.grade(metal, stream).label()),
        uncertainty: tab.value(Field.uncertainty(metal, stream).label()),
        is_fixed: tab.is_checked("Fix {metal.name} in the {stream.name}"),
        is_set_aside: tab.is_checked("Set aside {metal.name} in the {stream.name}"),
      }
    }
  }

  found
}

test "a link that's pasted into an open tab keeps the sheet, and doesn't come back at a reload" {
  tab = open_tab("/")
  tab.type(ore_fed, "50000")
  tab.visit("/#{richer_feed}")
  expect_richer_feed(tab)
  expect earlier_sheets(tab) == ["50 000 t · Cu 0.82 · Fe 3.62 · Mo 0.021"]

  tab.type(ore_fed, "1000")
  tab.reload()
  expect tab.value(ore_fed) == "1000"
}

test "a link opens each time it's pasted, but not at Back or Forward" {
  tab = open_tab("/#{richer_feed}")
  for _ in 0..2 {
    tab.type(ore_fed, "1000")
    tab.visit("/#{richer_feed}")
    expect_richer_feed(tab)
  }

  tab.type(ore_fed, "1000")
  tab.back()
  tab.forward()
  expect tab.value(ore_fed) == "1000"
}

test "of two links in one address, only the one after the # counts" {
  expect_richer_feed(open_tab("/?assays=500{"_2_0.1_4_0.1_1_0.1".repeat(3)}_end#{richer_feed}"))

  tab = open_tab("/?{richer_feed}#assays=", browser: "friend")
  expect tab.is_visible(damaged) and tab.value(copper_feed) == "0.82"
  expect tab.address() == "/"
}

test "an older link still opens with some other # after it" {
  expect_richer_feed(open_tab("/?{richer_feed}#adjustments"))
}

test "an older link gives its sample, switches and all, and keeps the sheet that it replaces" {
  sample = with_aside(likely_sample(u64(each(0..4))), each(0, 0b110_000_001))
  tab = open_tab("/")
  tab.type(ore_fed, "777")
  tab.visit(address_of(sample).replace("#", "?"))
  expect sheet_in(tab).sample() == sample
  tab.reload()
  expect earlier_sheets(tab) == [ordinary_title(777)]
}

test "a link is said to be damaged until a whole one is opened" {
  tab = open_tab("/")
  tab.type(ore_fed, "777")
  tab.visit("/{each("#", "?")}{each(richer_feed.replace("_end", ""), "assays=", "assays=%ff%")}")
  wait(1m)
  expect tab.is_visible(damaged) and tab.value(ore_fed) == "777" and tab.address() == "/"
  tab.visit("/#{richer_feed}")
  expect_richer_feed(tab)
  expect not tab.is_visible(damaged)
}

test "a link with two tonnages is damaged, and one with thousands marked isn't" {
  (start, grades) = ("/{each("#", "?")}assays=", "{"_2_0.1_4_0.1_1_0.1".repeat(3)}_end")
  tab = open_tab("{start}2500%202400{grades}")
  expect tab.is_visible(damaged)
  expect tab.value(ore_fed) == "96000" and tab.is_disabled("Undo")
  tab.visit("{start}2%20500{grades}")
  expect tab.value(ore_fed) == "2 500"
}

test "See the working goes to the table of moves, and isn't taken for a link" {
  set_time_limit(120s)
  tab = open_tab("/#{richer_feed}")
  tab.resize(1366, 800)
  tab.click("See the working")
  wait(1s)
  expect tab.address() == "/#adjustments" and not tab.is_visible(damaged)
  expect -1.0 <= tab.bounding_box(css("#adjustments")).y < 100.0
}
