// The page as a whole.
import test_tabs { BrowserTab, css, open_tab, wait }
import ./helpers { answer_flags, brief_line, download, open_phone, ore_fed, streams, type_grades }
import ./rules/assay { Metal, Sample, Stream }
import ./rules/samples { FullSample, address_of, likely_sample, with_aside }

with test_tabs

test "the page opens on an example, and another is one click away" {
  tab = open_tab("/")
  expect tab.value("Molybdenum grade in the feed") == "0.021"
  expect tab.attribute("An ordinary shift", "aria-pressed") == "true"
  tab.click("A suspect sample")
  expect tab.value("Molybdenum grade in the feed") == "0.029"
  expect tab.attribute("An ordinary shift", "aria-pressed") == "false"
}

test "README.md's example runs as it's shown" {
  tab = open_tab("/")
  tab.click("Clear")
  tab.type(ore_fed, "96000")
  for (metal, grades, uncertainties) in [
    ("Copper", ["0.82", "28.4", "0.085"], ["0.015", "0.3", "0.004"]),
    ("Iron", ["3.62", "27.1", "2.95"], ["0.08", "0.4", "0.07"]),
    ("Molybdenum", ["0.021", "0.61", "0.0068"], ["0.001", "0.02", "0.0005"]),
  ] {
    type_grades(tab, metal, grades)
    for at, stream in streams {
      tab.type("{metal} uncertainty in the {stream}", uncertainties[at])
    }
  }

  expect tab.attribute("An ordinary shift", "aria-pressed") == "true"
  expect tab.texts(css(".answer :is(h2, .summary, .verdict)")) == [
    "89.8% of the copper reached the concentrate",
    "Of 96 000 t of ore, 2 476 t (2.58%) became concentrate and 93 524 t (97.42%) went to waste.",
    "The assays agree. Molybdenum in the feed moved furthest, by 0.90 times its uncertainty. See the working",
  ]
}

test "on a phone nothing spills sideways, and the gist stays in sight" {
  set_time_limit(120s)
  tab = open_phone()
  expect brief_line(tab) == "Split 2.58% · Copper recovery 89.8%"
  for example in ["A suspect sample", "Iron out of range", "Swapped labels"] {
    tab.click(example)
    expect not tab.overflows_horizontally(css("html"))
  }

  expect brief_line(tab) == "No answer fits. See why"
}

// A minus sign would stop a figure from being read here.
fn last_places(figure: Str) -> Int {
  digits = figure.replace(" t", "").replace(" ", "").replace(".", "")
  Int(digits.parse_digits(10) else panic("{figure} isn't a tonnage"))
}

// The hyphen in a verdict isn't a minus sign.
fn expect_only_real_figures(tab: BrowserTab) {
  shown = tab.texts(css("main")).join(" ").replace("cross-check", "")
  expect ["NaN", "Infinity", "-"].filter(it => shown.contains(it)).is_empty()
}

// Whatever the page warns of goes with the figures when they're downloaded.
fn expect_warnings_downloaded(tab: BrowserTab) {
  file = download(tab).join("\n")
  warnings = tab.texts(css("#answer .flag, .verdict strong, .suspects"))
  expect warnings.filter(it => not file.contains(it)) == []
}

fn expect_it_adds_up(tab: BrowserTab, material: Str) {
  figures = tab.texts(css(".tint-{material} .tonnes"))
  expect last_places(figures[0]) == last_places(figures[1]) + last_places(figures[2])
}

test "whatever is entered, the page keeps its promises" (drawn: FullSample) {
  set_time_limit(300s)
  sample = drawn.sample()
  tab = open_tab(address_of(sample))
  var out_of_range = List<Text>()
  for metal in Metal.all {
    assay = sample.assay(metal) else panic("it's complete")
    (feed, a, b) = (assay.feed.grade, assay.concentrate.grade, assay.waste.grade)
    beside_fields = tab.texts(css(".metal[aria-label={metal.label}] .flag"))
    if a <= feed <= b or b <= feed <= a {
      expect beside_fields.is_empty()
    } else {
      side = if feed > a { "richer" } else { "leaner" }
      expect beside_fields == ["The feed is {side} than both products."]
      out_of_range.push(metal.label)
    }
  }

  expect answer_flags(tab).filter_map(text => {
    (metal, some(_)) = text.cut_text(" is out of range") else return none
    Text(metal)
  }) == out_of_range

  expect tab.count(css("#answer")) == 1 and tab.count(css("#stories")) == 1
  expect_only_real_figures(tab)
  if tab.count(css(".diagram")) == 0 { return }

  expect tab.count(css(".step")) == 4
  for material in ["ore", "copper", "iron", "molybdenum"] { expect_it_adds_up(tab, material) }
  expect_warnings_downloaded(tab)
}

// Returns whether there was an answer.
fn expect_promises_with_grades_aside(tab: BrowserTab, sample: Sample) -> Bool {
  tab.visit(address_of(sample))
  expect tab.count(css("#answer")) == 1 and tab.count(css("#stories")) == 1
  expect_only_real_figures(tab)
  if tab.count(css(".diagram")) == 0 { return false }

  flags = answer_flags(tab)
  for metal in Metal.all {
    aside = Stream.all.filter(stream => sample.readings(metal).reading(stream) is none)
    inferred = flags.filter(it => it.starts_with(metal.label) and it.contains("inferred as"))
    expect inferred.map(it => Text(it.cut(',').0))
      == (if aside.size == 1 { ["{metal.label} in the {aside[0].name} is set aside"] } else { [] })
    expect tab.count(css(".tint-{metal.name} .inferred")) == 4 * inferred.size
    expect flags.has("{metal.label} is left out.") == (aside.size > 1)
    if aside.size > 1 {
      expect tab.count(css(":is(.diagram, #closing) .tint-{metal.name}")) == 0
    } else {
      expect_it_adds_up(tab, metal.name)
    }
  }

  expect_it_adds_up(tab, "ore")
  expect_warnings_downloaded(tab)
  true
}

test "whatever is set aside, the page keeps its promises" (sample: Sample) {
  set_time_limit(300s)
  _ = expect_promises_with_grades_aside(open_tab("/"), sample)
}

test "it keeps them for lifelike assays too, with each choice of one metal's grades set aside" {
  set_time_limit(300s)
  tab = open_tab("/")
  var answered = 0
  for metal in 0..3 {
    for bits in 1..8 {
      sample = with_aside(likely_sample(u64(8 * metal + bits)), u16(bits << (3 * metal)))
      if expect_promises_with_grades_aside(tab, sample) { answered += 1 }
    }
  }

  expect answered >= 15
}

test "clicking and typing at random breaks nothing" {
  set_time_limit(300s)
  open_tab("/").run_random_steps(60)
}

test "retyping a figure doesn't lose the reader's place in the working" {
  set_time_limit(120s)
  tab = open_tab("/")
  tab.resize(1366, 800)
  tab.click("See the working")
  wait(1s)
  before = tab.bounding_box(css("#adjustments")).y
  tab.type("Copper uncertainty in the feed", "0")
  wait(1s)
  expect 0.0 <= tab.bounding_box(css("#answer")).y < 100.0
  tab.type("Copper uncertainty in the feed", "0.02")
  wait(1s)
  expect tab.bounding_box(css("#adjustments")).y.is_near(before, 2.0)
}

test "Undo stays put when the focus leaves a half-typed figure" {
  set_time_limit(120s)
  tab = open_tab("/")
  tab.resize(1366, 800)
  tab.click("See the working")
  tab.type("Copper uncertainty in the feed", "0")
  tab.click("Undo")
  expect tab.value("Copper uncertainty in the feed") == "0.015"
}
