@import "stet/look";

@palette { color: #b4541e; gray: warm }

:root {
  --font-heading: "Iowan Old Style", "Palatino Linotype", Palatino, Georgia, serif;
  --radius: 6px;
  --paper: light-dark(#f5efe7, #141110);
  --panel: light-dark(#fffdfa, #1e1a18);
  --alarm: light-dark(#b3261e, #ff8f85);
  --caution: light-dark(#8a5a00, #f0c05a);
}

body { background: var(--paper); }

/* Each material has one color, which whatever is inside reads as --tint. */
.tint-ore { --tint: light-dark(#857a6c, #9a8f82); }
.tint-joint { --tint: var(--foreground); }
.tint-copper { --tint: light-dark(#bd571c, #ee9254); }
.tint-iron { --tint: light-dark(#3f6a9a, #7fa9d9); }
.tint-molybdenum { --tint: light-dark(#1b7f6b, #55c2a9); }

.element {
  display: inline-grid;
  flex: none;
  place-items: center;
  width: 1.5rem;
  height: 1.5rem;
  border-radius: 4px;
  background: var(--tint);
  color: var(--panel);
  font: 700 0.7rem var(--font-sans);
}

.page-width { max-width: 82rem; margin-inline: auto; padding-inline: clamp(0.6rem, 2.5vw, 2rem); }

.panel { border: 1px solid var(--border); border-radius: 12px; background: var(--panel); }

.desk { display: grid; grid-template-columns: minmax(0, 1fr); gap: 1.25rem; padding-block: 1.25rem 3rem; }

@media screen and (min-width: 62rem) {
  .desk { grid-template-columns: clamp(24rem, 33vw, 25.5rem) minmax(0, 1fr); align-items: start; }
  .desk > .sheet { position: sticky; top: 0.75rem; max-height: calc(100dvh - 1.5rem); overflow-y: auto; }

  /* A figure that's half typed takes the results away for a moment. The page stays about as tall as
     they were, so that someone who was reading the working doesn't lose their place. */
  .desk.edited:has(.no-answer) { min-height: 166rem; }
  .results:has(.no-answer) { position: sticky; top: 0.75rem; overflow-anchor: none; }

  /* A refusal and its table can be taller than the window that they're stuck to. */
  .edited .results:has(.no-answer) { grid-auto-rows: max-content; max-height: calc(100dvh - 1.5rem); overflow-y: auto; }
}

.results { display: grid; grid-template-columns: minmax(0, 1fr); gap: 1.25rem; }

.results > .panel {
  display: grid;
  grid-template-columns: minmax(0, 1fr);
  gap: 0.6rem;
  padding: clamp(0.8rem, 2vw, 1.4rem);
}

.panel :is(h2, h3, p) { margin-block: 0; }
.panel h2 { font-family: var(--font-heading); }

/* A focused field is scrolled clear of the bar that floats over the sheet on a phone. */
html { scroll-padding-bottom: 5rem; }

.inferred { display: block; color: var(--caution); font-size: 0.85em; font-style: italic; font-weight: 400; line-height: 1; }

.explanation { max-width: 48rem; color: var(--muted-foreground); }

#adjustments { container-type: inline-size; }
.step tr { --row-background: var(--panel); }
.step thead th { background: var(--panel); }
#adjustments tr:has(.furthest) { --row-background: color-mix(in srgb, var(--primary) 10%, var(--panel)); font-weight: 700; }

@media print {
  body { background: none; }
  .panel { break-inside: avoid; print-color-adjust: exact; }
  .screen-only, .sharing, .sheet button { display: none; }
}
