.measurement { display: flex; align-items: center; gap: 0.5rem; }

.sigmas {
  display: grid;
  grid-template-columns: minmax(clamp(2.5rem, 100cqw - 42rem, 11rem), 1fr) minmax(3.4rem, auto);
  gap: 0.5rem;
  align-items: center;
  font-variant-numeric: tabular-nums;
  text-align: end;
}

.track { position: relative; height: 1.1rem; border-radius: 3px; background: var(--muted); }
.track::after { content: ""; position: absolute; inset: -2px 50%; border-left: 1px solid var(--muted-foreground); }
.bar { position: absolute; inset-block: 3px; background: var(--tint); }

/* This repeats the column before it, so it shows only where that one is left out. */
.no-move { display: none; }

/* With less room, the tile names the metal, and the words are left for screen readers. */
@container (max-width: 46rem) {
  .metal-name { position: absolute; width: 1px; height: 1px; overflow: hidden; clip-path: inset(50%); }
  .moves :global(:is(th, td)) { padding-inline: 0.3rem; }
}

/* A phone leaves out the uncertainty and the move in points, and puts each bar over its figure. */
@container (max-width: 30rem) {
  .moves :global(:is(th, td)) { font-size: 0.8rem; }
  .moves :global(:is(th, td):is(:nth-child(3), :nth-child(5))) { display: none; }
  .sigmas { grid-template-columns: 1fr; gap: 0.1rem; }
  .track { height: 0.7rem; }
  .no-move { display: block; text-align: end; }
}
