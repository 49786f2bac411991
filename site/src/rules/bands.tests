import ./assay { Sample }
import ./balance { balance_at }
import ./samples { FullSample }
import ./split { Split }

test "the products' bands fill the feed's, and stay clear of each other" (
  drawn: FullSample,
  split: Split,
) {
  sample = drawn.sample()
  layout = lay_out(balance_at(sample, split) else return)
  for band in layout.bands {
    expect band.start(:waste).bottom().is_near(band.feed.bottom(), 1e-9)
    expect band.concentrate.bottom() <= layout.tops[Int(Stream.waste)] - heading_height
    expect band.waste.bottom() <= height
  }
}
