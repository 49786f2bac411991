.rows { container-type: inline-size; }
.story { display: grid; grid-template-columns: 21rem 1fr; column-gap: 1rem; padding-inline-end: 1rem; }
.under { grid-column: -2; }

.caption { display: flex; align-items: center; gap: 0.6rem; padding-block: 0.4rem; }
.caption p { display: grid; line-height: 1.3; }
.caption p > span { color: var(--muted-foreground); font-variant-numeric: tabular-nums; }
.caption strong { color: var(--tint); }

.untold { align-self: center; color: var(--caution); }

.track { position: relative; min-height: 1.5rem; }
.track > span { position: absolute; top: 50%; translate: 0 -50%; }
.guide { height: 100%; border-left: 1px dashed var(--muted-foreground); }
.track > .dot { width: 14px; height: 14px; border: 2px solid var(--panel); border-radius: 50%; background: var(--tint); translate: -50% -50%; }

/* A range that runs off the axis fades out at that end. */
.range {
  height: 4px;
  border-radius: 2px;
  background: linear-gradient(90deg, var(--below, var(--tint)), var(--tint) 15% 85%, var(--above, var(--tint)));
}

.runs-below { --below: transparent; }
.runs-above { --above: transparent; }

@media (prefers-reduced-motion: no-preference) {
  .track > span { transition: left 0.3s, right 0.3s; }
}

@container (max-width: 40rem) {
  .story { grid-template-columns: 1fr; padding-inline: 0; }
  .track, .under { margin-inline: 1rem; }
}
