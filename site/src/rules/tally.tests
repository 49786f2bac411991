import big { Integer }
import ./assay { FeedTonnes, Sample }
import ./balance { balance_at, reconcile }
import ./numerals { Mistake, read_tonnes }
import ./samples {
  FullSample, in_full, all_loose, balanced, likely_sample, ordinary, sample_of, with_aside,
}
import ./split { Split }

// A no-break space is given as "_", so that it can be seen.
fn texts(tally: Tally) -> List<Text> {
  Stream.all.map(stream => tally.text(stream).replace("\u{a0}", "_"))
}

fn tonnes_of(balance: Balance, metal: Metal, decimals: Decimals = :automatic) -> Tally {
  metal_tonnes(balance, metal, decimals) else panic("no metal is left out")
}

test "an ordinary shift's tonnes and recoveries" {
  shift = balanced(ordinary)
  expect texts(ore_tonnes(shift, :automatic)) == ["96_000", "2_476", "93_524"]
  expect texts(tonnes_of(shift, :copper)) == ["783.88", "704.16", "79.72"]
  expect texts(tonnes_of(shift, :molybdenum)) == ["21.028", "14.875", "6.153"]
  expect texts(ore_percentages(shift)) == ["100.00", "2.58", "97.42"]
  expect metal_percentages(shift, :copper).map(texts) == some(["100.0", "89.8", "10.2"])
  expect copper_recovery(shift) == "89.8%"
}

test "two halves that would each round up still add up" {
  assay = all_loose(2, 3, 1)
  halves = balanced(Sample { ..sample_of(assay, assay, assay), tonnes: 2001 })
  expect texts(ore_tonnes(halves, :automatic)) == ["2_001", "1_001", "1_000"]
}

test "with chosen decimals, the waste leaves its nearest figure only to make the sum add up" {
  assay = all_loose(2, 3, 1)
  (tonnes, wanted) = each(
    (FeedTonnes.units(300), "3 = 2 + 1"),  // Each product is 1.5 t.
    (FeedTonnes.units(60), "1 = 0 + 1"),   // Each is 0.3 t.
    (FeedTonnes.units(320), "3 = 2 + 1"),  // Each is 1.6 t.
    (FeedTonnes.units(360), "4 = 2 + 2"),  // Each is 1.8 t.
    (FeedTonnes.units(49), "0 = 0 + 0"),
  )

  halves = balanced(Sample { ..sample_of(assay, assay, assay), tonnes })
  shown = texts(ore_tonnes(halves, :whole))
  expect "{shown[0]} = {shown[1]} + {shown[2]}" == wanted
}

test "a metal's exact half goes up, though a float would put it just below" {
  assay = all_loose(1.005, 2.01, 0)
  shift = balanced(Sample { ..sample_of(assay, assay, assay), tonnes: 100 })
  expect texts(tonnes_of(shift, :copper, decimals: :two)) == ["1.01", "1.01", "0.00"]
}

// A slow model of the ticket's rounding. It takes `part / whole` of the ore in one exact step.
fn nearest_figure(tonnes: FeedTonnes, part: Int, whole: Int, places: Int) -> Text {
  over = Integer.from_int(tonnes.units).mul_int(part).mul_int(Int(10).pow(places))
  under = Integer.from_int(whole).mul_int(100)
  exact = over.div_rem_floor(under) else panic("it's over zero")
  is_half_or_more = exact.remainder.mul_int(2).compare(under) >= 0
  count = exact.quotient.add(Integer.from_int(if is_half_or_more { 1 } else { 0 }))
  digits = "{count}".pad_start(places + 1, fill: '0')
  point = digits.size - places
  if places == 0 { digits } else { "{digits[..point]}.{digits[point..]}" }
}

fn expect_nearest(tally: Tally, tonnes: FeedTonnes, parts: [Int], whole: Int, places: Int) {
  shown = texts(tally).map(text => text.replace("_", ""))
  nearest = parts.map(part => nearest_figure(tonnes, part, whole, places))
  counts = nearest.map(it => it.replace(".", "").to_int() else panic("{it} isn't a figure"))
  expect shown[..2] == nearest[..2]
  expect (shown[2] == nearest[2]) == (counts[0] == counts[1] + counts[2])
}

test "chosen decimals give the slow model's figures" (tonnes: FeedTonnes, seed: u64, aside: u8) {
  sample = with_aside(Sample { ..likely_sample(seed), tonnes }, aside % 8)
  :balanced(found) = reconcile(sample) else return
  for places, decimals in [Decimals.whole, :one, :two, :three] {
    ore = Stream.all.map(stream => Int(found.split.parts(stream)))
    expect_nearest(ore_tonnes(found, decimals), tonnes, ore, found.split.whole, places)
    for metal in Metal.all {
      held = found.flow(metal) else continue
      amounts = Stream.all.map(stream => Int(held.amount(stream)))
      all_ore = 1_000_000_000 * found.split.whole
      expect_nearest(tonnes_of(found, metal, decimals: decimals), tonnes, amounts, all_ore, places)
    }
  }
}

test "the feed keeps the decimals that it was entered with" {
  shift = balanced(Sample { ..ordinary, tonnes: 96_000.25 })
  expect texts(ore_tonnes(shift, :automatic)) == ["96_000.25", "2_476.35", "93_523.90"]
}

test "the smallest and largest feeds" {
  (bench, decade) =
    (Sample { ..ordinary, tonnes: 0.01 }, Sample { ..ordinary, tonnes: 1_000_000_000 })
  expect texts(tonnes_of(balanced(bench), :molybdenum))
    == ["0.00000219", "0.00000155", "0.00000064"]
  expect texts(tonnes_of(balanced(decade), :molybdenum)) == ["219_044", "154_944", "64_100"]
}

test "a metal that isn't there has no recovery" {
  barren = balanced(Sample { ..ordinary, molybdenum: in_full(all_loose(0, 0, 0)) })
  expect texts(tonnes_of(barren, :molybdenum)) == ["0", "0", "0"]
  expect metal_percentages(barren, :molybdenum) is none
  expect copper_recovery(balanced(Sample { ..ordinary, copper: in_full(all_loose(0, 0, 0)) }))
    is none
}

fn expect_text_adds_up(tally: Tally) {
  [feed, concentrate, waste] = texts(tally).map(text => {
    text.replace("_", "").replace(".", "").parse_digits(10) else panic("{text} isn't a figure")
  }) else panic("there are three streams")

  expect feed == concentrate + waste
}

test "the printed digits add up" (drawn: FullSample, split: Split) {
  sample = drawn.sample()
  found = balance_at(sample, split) else return
  for decimals in Decimals.all {
    expect_text_adds_up(ore_tonnes(found, decimals))
    for metal in Metal.all {
      expect_text_adds_up(tonnes_of(found, metal, decimals: decimals))
    }
  }
}

test "Ore fed takes back the page's own figure, up to two decimals" (tonnes: FeedTonnes) {
  fed = ore_tonnes(balanced(Sample { ..ordinary, tonnes }), :automatic)
  if fed.places <= 2 {
    expect read_tonnes(fed.text(:feed)) == tonnes
  } else {
    expect read_tonnes(fed.text(:feed)) fails Mistake.not_tonnes
  }
}
