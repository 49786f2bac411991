// The flow diagram. The bands are an SVG that stretches, and the labels are HTML that doesn't.
import ../rules/assay { Stream }
import ../rules/balance { Balance }
import ../rules/bands { Band, End, Material }
import ../rules/tally { Decimals }

const products: List<Stream> = [:concentrate, :waste]

// A grain runs along a band for every so many pixels of its thickness.
const lane_thickness = 7.0

pub view FlowBands(balance: Balance, decimals: Decimals) {
  live layout = bands.lay_out(balance)

  <figure>
    <div
      class="diagram"
      style.height="{bands.height}px"
      style.--digits={bands.most_digits(balance, decimals)}
    >
      <svg viewBox="0 0 100 {bands.height}" preserveAspectRatio="none" aria-hidden="true">
        for band in @layout.bands {
          for product in products { <Ribbon band={band} product={product}/> }
        }
      </svg>
      for stream in Stream.all {
        <div class="stream {stream.name}">
          <h3 style.top="{@layout.tops[Int(stream)] - bands.heading_height}px">{stream.label}</h3>
          for band in @layout.bands {
            <Label
              balance={balance}
              decimals={decimals}
              material={band.material}
              stream={stream}
              end={band.end(stream)}
            />
          }
        </div>
      }
    </div>
  </figure>
}

// An S-curve that goes on from the path's current point.
fn curve(from_y: F64, to_x: Int, to_y: F64) -> Text {
  (from, to) = (from_y.to_fixed(1), to_y.to_fixed(1))
  "C50 {from} 50 {to} {to_x} {to}"
}

fn outline(start: End, end: End) -> Text {
  upper = "M0 {start.top.to_fixed(1)} {curve(start.top, 100, end.top)}"
  lower = "V{end.bottom().to_fixed(1)} {curve(end.bottom(), 0, start.bottom())}"
  "{upper} {lower} Z"
}

fn lane(start: End, end: End, across: F64) -> Text {
  (from, to) = (start.top + across * start.thickness, end.top + across * end.thickness)
  "M0 {from.to_fixed(1)} {curve(from, 100, to)}"
}

view Ribbon(band: Band, product: Stream) {
  (start, end) = (band.start(product), band.end(product))
  lanes = (end.thickness / lane_thickness).round().to_int_clamped(0, 10)

  <g class="ribbon to-{product.name} tint-{band.material.name}">
    <path class="body" d={outline(start, end)}/>
    for i in 0..lanes {
      <path class="grains" d={lane(start, end, (F64(i) + 0.5) / F64(lanes))}/>
    }
  </g>
}

view Label(balance: Balance, decimals: Decimals, material: Material, stream: Stream, end: End) {
  <p class="label tint-{material.name}" style.top="{end.middle().round_to(1)}px">
    <span class="edge" style.height="{end.thickness.round_to(1)}px"></span>
    <span class="name">"{material.label} "</span>
    if material.tonnes(balance, decimals) is some(tonnes) {
      <span class="tonnes">"{tonnes.text(stream)} t"</span>
    }
    if stream != :feed and material.percentages(balance) is some(percentages) {
      <strong>" {percentages.text(stream)}%"</strong>
    }
    if material.is_inferred(balance) { <span class="inferred">" inferred"</span> }
  </p>
}
