.trials { display: grid; grid-template-columns: minmax(0, 1fr); gap: 0.3rem; max-width: 48rem; margin-top: 0.6rem; container-type: inline-size; }
h3 { font: 700 1rem var(--font-sans); }
.left-out { display: flex; align-items: center; gap: 0.5rem; }

/* With less room, the tile names the metal, and its name is left for screen readers. */
@container (max-width: 26rem) {
  .metal-name { position: absolute; width: 1px; height: 1px; overflow: hidden; clip-path: inset(50%); }
  .trials :global(:is(th, td)) { padding-inline: 0.4rem; font-size: 0.8rem; white-space: normal; }
}
