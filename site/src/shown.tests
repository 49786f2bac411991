// The figures that the page shows for lifelike assays, read back and set beside the slow model's.
import test_tabs { BrowserTab, css, open_tab }
import ./rules/assay { Metal, Sample, Stream }
import ./rules/balance { reconcile }
import ./rules/samples { address_of, likely_sample }
import ./rules/split { Split }
import ./rules/textbook { Moved }

with test_tabs

fn number(shown: Str) -> F64 {
  plain = shown.replace("−", "-").replace(" ", "").replace("%", "").replace("σ", "")
  plain.to_float() else panic("{shown} isn't a number")
}

// The figure is within `places` of its own last place of what's wanted.
fn expect_shown(shown: Str, wanted: F64, places: F64) {
  decimals = (shown.cut('.').1 else "").bytes.count(byte => byte.is_digit())
  expect (number(shown) - wanted).abs() <= places * F64(10).powi(-decimals)
}

fn moved(sample: Sample, split: Split, metal: Metal, stream: Stream) -> Moved {
  assay = sample.assay(metal) else panic("it's complete")
  fit = textbook.fit(assay, split) else panic("it did balance")
  fit.moved[Int(stream)]
}

fn metal_tonnes(sample: Sample, split: Split, metal: Metal, stream: Stream) -> F64 {
  share = [1.0, split.fraction(), 1.0 - split.fraction()][Int(stream)]
  F64(sample.tonnes) * share * moved(sample, split, metal, stream).grade / 100.0
}

fn expect_bands_and_headline(tab: BrowserTab, sample: Sample, split: Split) {
  for metal in Metal.all {
    fed = metal_tonnes(sample, split, metal, :feed)
    for stream in Stream.all {
      tonnes = metal_tonnes(sample, split, metal, stream)
      label = ".{stream.name} .label.tint-{metal.name}"
      expect_shown(tab.texts(css("{label} .tonnes"))[0].replace(" t", ""), tonnes, 1.0)
      if stream != :feed and fed > 0.0 {
        expect_shown(tab.texts(css("{label} strong"))[0], 100.0 * tonnes / fed, 1.0)
      }
    }
  }

  expect tab.texts(css(".answer h2 em")) == tab.texts(css(".concentrate .tint-copper strong"))
}

fn expect_adjustments(tab: BrowserTab, sample: Sample, split: Split) {
  rows = tab.texts(css("#adjustments tbody td")).chunks(6)
  var most = 0.0, distances = List<(Text, F64)>()
  for metal in Metal.all {
    for stream in Stream.all {
      (name, wanted) = ("{metal.label} in the {stream.name}", moved(sample, split, metal, stream))
      row = rows.first_where(it => it[0].ends_with(name)) else panic("{name} has no row")
      reading = sample.readings(metal).reading(stream) else panic("it's complete")
      expect number(row[1]) == F64(reading.grade)
      expect_shown(row[3], wanted.grade, 0.56)
      expect_shown(row[4], number(row[3]) - number(row[1]), 0.01)
      expect_shown(row[5], wanted.sigmas, 0.51)
      if reading.is_fixed() { expect row[2] == "fixed" and row[3] == row[1] }

      most = max(most, wanted.sigmas.abs())
      distances.push((name, wanted.sigmas.abs()))
    }
  }

  named = tab.texts(css(".furthest .words"))
  if most == 0.0 {
    expect named.is_empty()
  } else {
    expect distances.any(((name, sigmas)) => named == [name] and sigmas >= most - 1e-5)
    distance = if most < 0.005 { "less than 0.01" } else { most.to_fixed(2) }
    expect tab.has_text(css(".verdict"), "{named[0]} moved furthest, by {distance} times")
  }
}

test "the page shows the slow model's figures" {
  set_time_limit(300s)
  tab = open_tab("/")
  var answered = 0
  for seed in 0..20 {
    sample = likely_sample(u64(seed))
    :balanced(found) = reconcile(sample) else continue
    tab.visit(address_of(sample))
    expect_bands_and_headline(tab, sample, found.split)
    expect_adjustments(tab, sample, found.split)
    answered += 1
  }

  expect answered >= 15
}
