// The first step of the working: each metal's own split, on one axis.
import ../rules/assay { Assay, Metal, Sample }
import ../rules/figures { points, split_percent }
import ../rules/scale { Scale }
import ../rules/stories { Estimate, Stories }
import ../rules/suspects { Trial }
import ./axis { SplitAxis }
import ./element { Element }
import ./step { Step }
import ./trial_table { TrialTable }

pub view StoryRows(sample: Sample, told: Stories, trials: List<Trial>) {
  <Step id="stories" title="Three metals, three stories">
    <p class="explanation">
      "Each metal implies a split of its own: (feed − waste) ÷ (concentrate − waste). The lines are 95% ranges, and a metal with a shorter line has more say."
    </p>
    <div class="rows">
      for metal in Metal.all {
        <div class="story tint-{metal.name}">
          if sample.assay(metal) is some(assay)
              and told.own[Int(metal)] is some(estimate)
              and told.axis is some(axis) {
            <Caption metal={metal}>
              "{formula(assay)} = "
              <strong>{split_percent(estimate.split.fraction())}</strong>
            </Caption>
            <Track estimate={estimate} joint={told.joint} axis={axis}/>
          } else {
            <Caption metal={metal}>"No split of its own"</Caption>
            <p class="untold">{why_untold(sample.assay(metal))}</p>
          }
        </div>
      }
      if told.axis is some(axis) {
        if told.joint is some(joint) { <Together joint={joint} axis={axis}/> }
        <div class="story"><div class="under"><SplitAxis axis={axis}/></div></div>
      }
    </div>
    if not trials.is_empty() { <TrialTable trials={trials}/> }
  </Step>
}

fn formula(assay: Assay) -> Text {
  waste = points(assay.waste.grade)
  "({points(assay.feed.grade)} − {waste}) ÷ ({points(assay.concentrate.grade)} − {waste})"
}

fn why_untold(complete: Assay?) -> Text {
  assay = complete else return "With a grade set aside, it has no say in the split."
  side = assay.outlier() else return "Its grade is the same everywhere, so any split would do."
  "No blend of the two products is as {if side == :richer { "rich" } else { "lean" }} as this feed."
}

view Caption(metal: Metal, children: view()) {
  <div class="caption">
    <Element metal={metal}/>
    <p><b>"{metal.label} "</b><span>children()</span></p>
  </div>
}

view Together(joint: Estimate, axis: Scale) {
  <div class="story tint-joint">
    <div class="caption">
      <span class="element" aria-hidden="true">"="</span>
      <p>
        <b>"Reconciled "</b>
        <span>
          <strong>{split_percent(joint.split.fraction())}</strong>
          if joint.is_set_by_fixed_grades() {
            ", set by fixed grades"
          } else {
            ", in a range of {split_percent(joint.low)} to {split_percent(joint.high)}"
          }
        </span>
      </p>
    </div>
    <Track estimate={joint} joint={joint} axis={axis}/>
  </div>
}

fn place(axis: Scale, fraction: F64) -> F64 {
  axis.position(fraction).clamp(0.0, 100.0).round_to(1)
}

view Track(estimate: Estimate, joint: Estimate?, axis: Scale) {
  <div
    class="track"
    role="img"
    aria-label="From {split_percent(estimate.low)} to {split_percent(estimate.high)}"
  >
    if joint is some(it) {
      <span class="guide" style.left="{place(axis, it.split.fraction())}%"></span>
    }
    <span
      class="range"
      class.runs-below={estimate.low < axis.low()}
      class.runs-above={estimate.high > axis.high()}
      style.left="{place(axis, estimate.low)}%"
      style.right="{(100.0 - place(axis, estimate.high)).round_to(1)}%"
    ></span>
    <span class="dot" style.left="{place(axis, estimate.split.fraction())}%"></span>
  </div>
}
