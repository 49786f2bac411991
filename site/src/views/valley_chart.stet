// The second step of the working: what each split would cost, with a slider to try one.
import ../rules/adjustments
import ../rules/assay { Metal, Sample }
import ../rules/balance { Balance, balance_at }
import ../rules/figures { split_percent }
import ../rules/scale { Scale }
import ../rules/span { Span }
import ../rules/split { Split }
import ../rules/stories { Estimate }
import ../rules/valley
import ./axis { SplitAxis }
import ./element { Element }
import ./step { Step }

const slider_steps = 200

pub view Valley(best: Balance, joint: Estimate, axis: Scale?) {
  live open = best.open_splits()

  <Step id="valley" title="The split that asks the least">
    if not @open.is_one_split() and axis is some(across) {
      <p class="explanation">
        "To balance at a given split, the grades have to move. The misfit adds up the squares of those moves, each in units of its own uncertainty, σ. The answer is where it's least. "
        <span class="screen-only">"Drag across the chart to try another."</span>
      </p>
      // New figures bring a new axis, so the key puts the slider back on the answer.
      <Explorer
        key={best.sample}
        best={best}
        open={@open}
        across={across}
        splits={valley.splits_to_plot(across, joint)}
      />
    } else {
      <p class="explanation">
        "The fixed grades allow only one split, so there's no other to try."
      </p>
    }
  </Step>
}

view Explorer(best: Balance, open: Span, across: Scale, splits: List<F64>) {
  var tried: Split? = none
  live current = @tried else best.split
  live up = valley.misfit_axis(adjustments.misfit(best))
  live position = across.position(@current.fraction())

  // Once it's been printed, the screen matches the paper.
  task return_to_the_answer {
    loop {
      await Window.wait_for(["beforeprint"])
      @tried = none
    }
  }

  <div class="explorer">
    <div class="chart">
      <div class="plot">
        <Curves sample={best.sample} open={open} splits={splits} across={across} up={@up}/>
        <AnswerOnPaper tried={@tried}>
          view draw(shown) {
            <Cursor sample={best.sample} split={shown else best.split} across={across} up={@up}/>
          }
        </AnswerOnPaper>
        <input
          type="range"
          min="0"
          max={slider_steps}
          aria-label="Split to try"
          aria-valuetext={split_percent(@current.fraction())}
          value={(@position * F64(slider_steps) / 100.0).round().to_int_clamped(0, slider_steps)}
          on.input={@tried = Split.nearest(across.value_at(100.0 * F64(value) / F64(slider_steps)))}
        />
      </div>
      <SplitAxis axis={across}/>
    </div>
    <div class="readout">
      <AnswerOnPaper tried={@tried}>
        view draw(shown) {
          split = shown else best.split
          <h3>
            "{if shown is none { "The answer," } else { "Trying" }} {split_percent(split.fraction())}"
          </h3>
          <Misfits trial={trial_at(best.sample, split)} split={split}/>
        }
      </AnswerOnPaper>
      <button class="small" disabled={@tried is none} on.click={@tried = none}>
        "Back to the answer"
      </button>
    </div>
  </div>
}

// On paper, a split that was only being tried would pass for the answer. The styles choose between
// them, since a page can't always redraw before it's printed.
view AnswerOnPaper(tried: Split?, draw: view(Split?)) {
  <div class="part" class.tried={tried is not none}>draw(tried)</div>
  if tried is not none { <div class="part on-paper">draw(none)</div> }
}

// A split has a misfit even where some other metal's grade couldn't be inferred.
fn trial_at(sample: Sample, split: Split) -> Balance? { balance_at(sample.only_complete(), split) }

view Cursor(sample: Sample, split: Split, across: Scale, up: Scale) {
  <span class="cursor" style.left="{across.position(split.fraction()).round_to(1)}%">
    if trial_at(sample, split) is some(trial) {
      height = up.position(adjustments.misfit(trial))
      if height <= 100.0 {
        <span class="ball" style.bottom="{height.round_to(1)}%"></span>
      }
    }
  </span>
}

view Curves(sample: Sample, open: Span, splits: List<F64>, across: Scale, up: Scale) {
  for i, tick in up.short_ticks() key i {
    <span class="level" aria-hidden="true" style.bottom="{tick.position}%">
      <span>{tick.label}</span>
    </span>
  }
  <svg viewBox="0 0 100 100" preserveAspectRatio="none" aria-hidden="true">
    for metal in Metal.all {
      assay = sample.assay(metal) else continue
      allowed = span.open_to_metal(assay) else continue
      <polyline
        class="tint-{metal.name}"
        points={line(valley.curve([assay], allowed, splits, across, up))}
      />
    }
    <polyline
      class="tint-joint"
      points={line(valley.curve(sample.assays(), open, splits, across, up))}
    />
  </svg>
}

// The SVG cuts off what's above the chart. The limit only keeps the numbers small.
fn line(points: [(F64, F64)]) -> Text {
  points.map(((x, y)) => "{x.to_fixed(2)},{(100.0 - min(y, 1000.0)).to_fixed(2)}").join(" ")
}

view Misfits(trial: Balance?, split: Split) {
  if trial is some(found) {
    <dl>
      for metal in Metal.all {
        if found.sample.assay(metal) is none { continue }
        <div>
          <dt><Element metal={metal}/>{metal.label}</dt>
          <dd>{adjustments.metal_misfit(found, metal).to_fixed(2)}</dd>
        </div>
      }
      <div class="total">
        <dt>"Total misfit"</dt><dd>{adjustments.misfit(found).to_fixed(2)}</dd>
      </div>
    </dl>
    if adjustments.furthest(found) is some(furthest) {
      <p>
        "{figures.measurement(furthest.metal, furthest.stream)} moves furthest here, by {figures.signed_sigmas(furthest.sigmas())}."
      </p>
    }
  } else if split.part == 0 or split.part == split.whole {
    <p>"This would leave one product with nothing in it."</p>
  } else {
    <p>"The fixed grades rule this split out."</p>
  }
}
