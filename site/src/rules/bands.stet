// The flow bands: what each one says, and where it's drawn.
import ./assay { Metal, Stream }
import ./balance { Balance }
import ./tally { Decimals, Tally }

pub table Material | label: Str   | metal: Metal? {
  ore              | "All ore"    | none
  copper           | "Copper"     | some(:copper)
  iron             | "Iron"       | some(:iron)
  molybdenum       | "Molybdenum" | some(:molybdenum)
}

pub fn Material.tonnes(self, balance: Balance, decimals: Decimals) -> Tally? {
  claim result == match self {
    :ore => some(tally.ore_tonnes(balance, decimals))
    :copper => tally.metal_tonnes(balance, :copper, decimals)
    :iron => tally.metal_tonnes(balance, :iron, decimals)
    :molybdenum => tally.metal_tonnes(balance, :molybdenum, decimals)
  }

  metal = @metal else return tally.ore_tonnes(balance, decimals)
  tally.metal_tonnes(balance, metal, decimals)
}

// The views leave room for this many digits. With chosen decimals, no tonnage has more than the ore
// that's fed, and on Automatic one that has more is short anyway.
pub fn most_digits(balance: Balance, decimals: Decimals) -> Int {
  tally.ore_tonnes(balance, decimals).text(:feed).bytes.count(byte => byte.is_digit())
}

pub fn Material.percentages(self, balance: Balance) -> Tally? {
  claim result == match self {
    :ore => some(tally.ore_percentages(balance))
    :copper => tally.metal_percentages(balance, :copper)
    :iron => tally.metal_percentages(balance, :iron)
    :molybdenum => tally.metal_percentages(balance, :molybdenum)
  }

  tally.metal_percentages(balance, @metal else return tally.ore_percentages(balance))
}

pub fn Material.is_inferred(self, balance: Balance) -> Bool {
  @metal is some(metal) and balance.sample.readings(metal).to_infer() is not none
}

// The fraction of this material that's in a stream. A metal that's left out has none.
fn Material.share(self, balance: Balance, stream: Stream) -> F64? {
  metal = @metal else return F64(balance.split.parts(stream)) / F64(balance.split.whole)
  flow = try balance.flow(metal)
  if flow.feed == 0 { 0.0 } else { F64(flow.amount(stream)) / F64(flow.feed) }
}

// These are in pixels. The drawing stretches sideways, but its height is fixed to suit its labels.
pub const height = 434.0
pub const heading_height = 28.0
const feed_thickness = 56.0
const feed_gap = 14.0
const label_height = 30.0
const product_gap = 4.0

// Where a band meets a stream.
pub data End { top: F64, thickness: F64 }

pub fn End.middle(self) -> F64 { @top + @thickness / 2.0 }
pub fn End.bottom(self) -> F64 { @top + @thickness }

pub data Band { key material: Material, feed: End, concentrate: End, waste: End }

pub fn Band.end(self, stream: Stream) -> End {
  match stream {
    :feed => @feed
    :concentrate => @concentrate
    :waste => @waste
  }
}

// The slice of the feed that leaves for a product. The concentrate takes the upper one.
pub fn Band.start(self, product: Stream) -> End {
  above = if product == :waste { @concentrate.thickness } else { 0.0 }
  End { top: @feed.top + above, thickness: @end(product).thickness }
}

// `tops` has where each stream's stack begins, under its heading.
pub data Layout { bands: List<Band>, tops: List<F64> }

fn slot(thickness: F64, stream: Stream) -> F64 {
  max(thickness, label_height) + (if stream == :feed { feed_gap } else { product_gap })
}

// Stacks the materials in one stream. The concentrate is at the top, and the waste at the bottom.
fn stack(balance: Balance, stream: Stream) -> (F64, List<End>) {
  thicknesses = Material.all.filter_map(it => feed_thickness * try it.share(balance, stream))
  spare = height - heading_height - thicknesses.sum(thickness => slot(thickness, stream))
  top = heading_height + match stream {
    :concentrate => 0.0
    :feed => spare / 2.0
    :waste => spare
  }

  var ends = List<End>(), next = top
  for thickness in thicknesses {
    ends.push(End { top: next + (slot(thickness, stream) - thickness) / 2.0, thickness })
    next += slot(thickness, stream)
  }

  (top, ends)
}

pub fn lay_out(balance: Balance) -> Layout {
  (feed_top, feed) = stack(balance, :feed)
  (concentrate_top, concentrate) = stack(balance, :concentrate)
  (waste_top, waste) = stack(balance, :waste)
  shown = Material.all.filter(it => it.share(balance, :feed) is not none)
  Layout {
    bands: List.filled_by(shown.size, i => {
      Band { material: shown[i], feed: feed[i], concentrate: concentrate[i], waste: waste[i] }
    }),
    tops: [feed_top, concentrate_top, waste_top],
  }
}
