.measurement { display: flex; align-items: center; gap: 0.5rem; }

.sigmas {
  display: grid;
  grid-template-columns: minmax(clamp(3rem, 14vw, 12rem), 1fr) minmax(3.4rem, auto);
  gap: 0.5rem;
  align-items: center;
  font-variant-numeric: tabular-nums;
  text-align: end;
}

.track { position: relative; height: 1.1rem; border-radius: 3px; background: var(--muted); }
.track::after { content: ""; position: absolute; inset: -2px 50%; border-left: 1px solid var(--muted-foreground); }
.bar { position: absolute; inset-block: 3px; background: var(--tint); }
