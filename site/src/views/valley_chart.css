.explorer { display: flex; flex-wrap: wrap; gap: 1rem 1.25rem; margin-top: 0.75rem; }
.chart { flex: 4 1 22rem; min-width: 0; padding-inline: 2.2rem 1rem; }

.plot { position: relative; height: 15rem; }
.plot:has(:focus-visible) { outline: 2px solid var(--ring); outline-offset: 3px; }
.plot > :is(svg, input) { position: absolute; inset: 0; width: 100%; height: 100%; }

polyline { fill: none; stroke: var(--tint); stroke-width: 1.75; stroke-linejoin: round; vector-effect: non-scaling-stroke; }
polyline.tint-joint { stroke-width: 3; }

.level { position: absolute; inset-inline: 0; border-top: 1px solid var(--border); }
.level > span { position: absolute; right: calc(100% + 0.4rem); color: var(--muted-foreground); font-size: 0.75rem; translate: 0 -50%; }

.cursor { position: absolute; inset-block: 0; border-left: 1px dashed var(--muted-foreground); }

.cursor::before {
  content: "◂ ▸" / "";
  position: absolute;
  top: 0;
  padding: 0.05rem 0.5rem;
  border-radius: 1rem;
  background: var(--primary);
  color: var(--primary-foreground);
  font-size: 0.75rem;
  white-space: nowrap;
  translate: -50% -50%;
}

.ball { position: absolute; width: 14px; height: 14px; border: 2px solid var(--panel); border-radius: 50%; background: var(--foreground); translate: -50% 50%; }

/* A real slider lies over the chart, unseen, so that the pointer and the keys both work. */
.plot > input { top: -0.75rem; height: calc(100% + 0.75rem); }
input { margin: 0; opacity: 0; appearance: none; cursor: ew-resize; touch-action: pan-y; }
input::-webkit-slider-thumb { width: 1px; height: 15rem; border: 0; appearance: none; }
input::-moz-range-thumb { width: 1px; height: 15rem; border: 0; }

.readout { display: flex; flex: 1 1 13rem; flex-direction: column; gap: 0.6rem; }
.readout p { color: var(--muted-foreground); }
.readout button { margin-top: auto; }
h3 { font: 700 1rem var(--font-sans); }

dl { display: grid; grid-template-columns: 1fr; gap: 0.35rem; margin: 0; font-variant-numeric: tabular-nums; }
dl > div, dt { display: flex; align-items: center; justify-content: space-between; gap: 0.5rem; }
dt { color: inherit; }
dd { margin: 0; }
.total { padding-top: 0.35rem; border-top: 3px solid; font-weight: 700; }

.part { display: contents; }

@media screen {
  .on-paper { display: none; }
}

@media print {
  .tried, .readout button, .cursor::before { display: none; }
}
