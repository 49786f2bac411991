import ../rules/scale { Scale }

// The labels under a chart of splits.
pub view SplitAxis(axis: Scale) {
  <div class="axis" aria-hidden="true">
    for i, tick in axis.ticks(factor: 100.0) key i {
      <span class="tick" style.left="{tick.position}%">"{tick.label}%"</span>
    }
    <small>"Share of the ore that became concentrate"</small>
  </div>
}
