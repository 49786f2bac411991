figure { margin: 0; container-type: inline-size; }

.diagram {
  /* The columns widen for a long tonnage, whose spaces, point and unit take three digits' room. */
  --tonnage: calc((var(--digits) + 3) * 1ch);
  --left: max(6.8rem, var(--tonnage) + 0.9rem);
  --right: max(16rem, var(--tonnage) + 11rem);
  position: relative;
  font-size: 0.875rem;
  font-variant-numeric: tabular-nums;
}

svg { position: absolute; left: var(--left); width: calc(100% - var(--left) - var(--right)); height: 100%; }

.stream { position: absolute; top: 0; right: 0; width: var(--right); }
.stream.feed { right: auto; left: 0; width: var(--left); text-align: end; }

h3, .label { position: absolute; inset-inline: 0; margin: 0; padding-inline: 0.9rem 0; }
.feed h3, .feed .label { padding-inline: 0 0.9rem; }

h3 {
  color: var(--muted-foreground);
  font: 700 0.72rem/28px var(--font-sans);
  letter-spacing: 0.09em;
  text-transform: uppercase;
}

.label {
  display: grid;
  grid-template-columns: 1fr auto minmax(3.3rem, auto);
  column-gap: 0.4rem;
  line-height: 1.2;
  translate: 0 -50%;
  white-space: nowrap;
}

.feed .label { grid-template-columns: auto; justify-content: end; }
.name { color: var(--tint); font-weight: 600; }
strong { text-align: end; }

.edge { position: absolute; top: 50%; left: 0; width: 5px; background: var(--tint); translate: 0 -50%; }
.feed .edge { right: 0; left: auto; }

.body { fill: var(--tint); fill-opacity: 0.85; }
.to-waste .body { fill-opacity: 0.36; }

.grains {
  fill: none;
  stroke: var(--panel);
  stroke-dasharray: 0 13 0 22 0 9 0 28;
  stroke-linecap: round;
  stroke-opacity: 0.55;
  stroke-width: 2;
  vector-effect: non-scaling-stroke;
}

.grains:nth-child(3n) { stroke-dasharray: 0 31 0 17 0 24; }
.grains:nth-child(3n + 1) { stroke-dasharray: 0 19 0 38 0 15; }

/* Pointing at a band or a label brings that material forward. */
.ribbon { opacity: var(--shown, 1); }
.label { opacity: max(var(--shown, 1), 0.55); }
.diagram:has(.ribbon:hover, .label:hover) { --shown: 0.2; }

.diagram:has(.tint-ore:hover) .tint-ore,
.diagram:has(.tint-copper:hover) .tint-copper,
.diagram:has(.tint-iron:hover) .tint-iron,
.diagram:has(.tint-molybdenum:hover) .tint-molybdenum { --shown: 1; }

@media (prefers-reduced-motion: no-preference) {
  .grains { animation: drift 8s ease-out; }
  h3, .label, .edge, .ribbon, path { transition: 0.3s; transition-property: top, height, opacity, d; }
}

/* The grains run for a moment and settle. Each pattern is 72 pixels long, so they end as they began. */
@keyframes drift { to { stroke-dashoffset: -360; } }

@container (max-width: 34rem) {
  .diagram { --left: max(5.4rem, var(--tonnage) + 0.2rem); --right: 7.8rem; font-size: 0.72rem; }
  .diagram:has(.inferred) { --right: max(7.8rem, var(--tonnage) + 2.7rem); }
  h3, .label { padding-inline: 0.6rem 0; }
  .feed h3, .feed .label { padding-inline: 0 0.6rem; }
  .label { grid-template-columns: 1fr auto; column-gap: 0.2rem; }
  .tonnes { grid-area: 2 / 1 / auto / -1; }
  .stream:not(.feed) .tonnes { justify-self: start; }
  .stream:not(.feed) .inferred { grid-area: 2 / 1 / auto / -1; place-self: center end; }
}
