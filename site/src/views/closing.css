dl {
  /* A column always has room for the longest tonnage, with its spaces and its unit. */
  --column: max(min(11.5rem, 45%), (var(--digits) + 4) * 1ch);
  display: grid;
  grid-template-columns: repeat(auto-fit, minmax(var(--column), 1fr));
  gap: 1rem 1.5rem;
  margin: 0.4rem 0 0;
}

dl > div { display: block; }
dt { padding-bottom: 0.3rem; color: var(--tint); font-weight: 700; }
dd { display: grid; gap: 0.2rem; margin: 0; font-variant-numeric: tabular-nums; }

/* The three lines are set out as a sum on paper. */
dd > * { display: flex; flex-wrap: wrap; align-items: baseline; justify-content: space-between; }
strong { padding-top: 0.25rem; border-top: 2px solid var(--tint); }
small { color: var(--muted-foreground); font-weight: 400; }

dt .inferred { display: inline; }
