import ../rules/scale { Scale }

// The labels under a chart of splits.
pub view SplitAxis(axis: Scale) {
  <div class="axis" aria-hidden="true">
    for i, tick in axis.ticks(factor: 100.0) key i {
      // Labels this long would run into each other on a phone.
      if tick.label.size > 5 and i % 2 == 0 { continue }
      <span class="tick" style.left="{tick.position}%">"{tick.label}%"</span>
    }
    <small>"Share of the ore that became concentrate"</small>
  </div>
}
