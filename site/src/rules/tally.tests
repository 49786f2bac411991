import ./assay { FeedTonnes, Sample }
import ./balance { balance_at }
import ./numerals { Mistake, read_tonnes }
import ./samples { FullSample, in_full, all_loose, balanced, ordinary, sample_of }
import ./split { Split }

// A no-break space is given as "_", so that it can be seen.
fn texts(tally: Tally) -> List<Text> {
  Stream.all.map(stream => tally.text(stream).replace("\u{a0}", "_"))
}

fn tonnes_of(balance: Balance, metal: Metal, decimals: Decimals = :automatic) -> Tally {
  metal_tonnes(balance, metal, decimals) else panic("no metal is left out")
}

test "an ordinary shift's tonnes and recoveries" {
  shift = balanced(ordinary)
  expect texts(ore_tonnes(shift, :automatic)) == ["96_000", "2_476", "93_524"]
  expect texts(tonnes_of(shift, :copper)) == ["783.88", "704.16", "79.72"]
  expect texts(tonnes_of(shift, :molybdenum)) == ["21.028", "14.875", "6.153"]
  expect texts(ore_percentages(shift)) == ["100.00", "2.58", "97.42"]
  expect metal_percentages(shift, :copper).map(texts) == some(["100.0", "89.8", "10.2"])
  expect copper_recovery(shift) == "89.8%"
}

test "two halves that would each round up still add up" {
  assay = all_loose(2, 3, 1)
  halves = balanced(Sample { ..sample_of(assay, assay, assay), tonnes: 2001 })
  expect texts(ore_tonnes(halves, :automatic)) == ["2_001", "1_001", "1_000"]
}

test "the feed keeps the decimals that it was entered with" {
  shift = balanced(Sample { ..ordinary, tonnes: 96_000.25 })
  expect texts(ore_tonnes(shift, :automatic)) == ["96_000.25", "2_476.35", "93_523.90"]
}

test "the smallest and largest feeds" {
  (bench, decade) =
    (Sample { ..ordinary, tonnes: 0.01 }, Sample { ..ordinary, tonnes: 1_000_000_000 })
  expect texts(tonnes_of(balanced(bench), :molybdenum))
    == ["0.00000219", "0.00000155", "0.00000064"]
  expect texts(tonnes_of(balanced(decade), :molybdenum)) == ["219_044", "154_944", "64_100"]
}

test "a metal that isn't there has no recovery" {
  barren = balanced(Sample { ..ordinary, molybdenum: in_full(all_loose(0, 0, 0)) })
  expect texts(tonnes_of(barren, :molybdenum)) == ["0", "0", "0"]
  expect metal_percentages(barren, :molybdenum) is none
  expect copper_recovery(balanced(Sample { ..ordinary, copper: in_full(all_loose(0, 0, 0)) }))
    is none
}

fn expect_text_adds_up(tally: Tally) {
  [feed, concentrate, waste] = texts(tally).map(text => {
    text.replace("_", "").replace(".", "").parse_digits(10) else panic("{text} isn't a figure")
  }) else panic("there are three streams")

  expect feed == concentrate + waste
}

test "the printed digits add up" (drawn: FullSample, split: Split) {
  sample = drawn.sample()
  found = balance_at(sample, split) else return
  for decimals in Decimals.all {
    expect_text_adds_up(ore_tonnes(found, decimals))
    for metal in Metal.all {
      expect_text_adds_up(tonnes_of(found, metal, decimals: decimals))
    }
  }
}

test "Ore fed takes back the page's own figure, up to two decimals" (tonnes: FeedTonnes) {
  fed = ore_tonnes(balanced(Sample { ..ordinary, tonnes }), :automatic)
  if fed.places <= 2 {
    expect read_tonnes(fed.text(:feed)) == tonnes
  } else {
    expect read_tonnes(fed.text(:feed)) fails Mistake.not_tonnes
  }
}
