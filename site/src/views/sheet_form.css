.sheet {
  display: grid;
  gap: 0.5rem;
  padding: 1rem 1.1rem;
  font-size: 0.875rem;
}

header { display: flex; align-items: center; }
h2 { margin-inline-end: auto; font-size: 1.2rem; }
h3 { display: flex; align-items: center; gap: 0.45rem; font: 600 0.875rem var(--font-sans); }

.metal { display: grid; gap: 0.25rem; padding-top: 0.6rem; border-top: 1px solid var(--border); }

.line, .tonnes {
  display: grid;
  grid-template-columns: 7.6rem 1fr 1fr 2.1rem 2.2rem;
  gap: 0.35rem;
  align-items: center;
}

.tonnes input { grid-column: span 2; }
.tonnes { grid-template-columns: 7.6rem 1fr 1fr auto; }

.heading > span { color: var(--muted-foreground); font-size: 0.75rem; text-align: end; white-space: nowrap; }
.heading > span:nth-of-type(-n + 2) { padding-inline-end: 0.5rem; }

input:not([type="checkbox"]) {
  width: 100%;
  min-width: 0;
  min-height: 2rem;
  height: 2rem;
  padding: 0 0.5rem;
  text-align: end;
  font-variant-numeric: tabular-nums;
}

input:disabled { text-decoration: line-through; }
input.dimmed { border-style: dashed; background: var(--muted); color: var(--muted-foreground); }

.heading > .aside { line-height: 1; text-align: center; white-space: normal; }
[role="switch"] { justify-self: center; margin: 0; }

/* The checkbox is invisible, and lies over the padlock that shows its state. */
.lock {
  position: relative;
  display: flex;
  align-items: center;
  justify-content: center;
  height: 2rem;
  border-radius: var(--radius);
  color: var(--muted-foreground);
}

.lock input { position: absolute; inset: 0; width: 100%; height: 100%; margin: 0; opacity: 0; cursor: pointer; }
.lock:has(:disabled) { opacity: 0.35; }
.lock input:disabled { cursor: not-allowed; }
.lock:hover { background: var(--muted); }
.lock:has(:focus-visible) { outline: 2px solid var(--ring); outline-offset: 1px; }
.lock.locked { background: var(--foreground); color: var(--background); }

.advice, .flag, .footnote { margin: 0; font-size: 0.8rem; }
.advice { color: var(--alarm); }
.flag { display: flex; align-items: center; gap: 0.4rem; color: var(--caution); font-weight: 600; }
.footnote { padding-top: 0.6rem; border-top: 1px solid var(--border); color: var(--muted-foreground); }

@media (max-width: 26rem) {
  .sheet { padding-inline: 0.75rem; }
  .line { grid-template-columns: 5.1rem 1fr 1fr 2rem 2.1rem; gap: 0.25rem; }
  .tonnes { grid-template-columns: 5.1rem 1fr 1fr auto; gap: 0.25rem; }
  h3 { grid-column: 1 / -1; }
  h3 + span { grid-column: 2; }
  input:not([type="checkbox"]) { padding: 0 0.3rem; }
}
