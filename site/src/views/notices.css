section.no-answer.panel {
  place-content: center;
  justify-items: center;
  min-height: 24rem;
  padding-block: 2.5rem;
  text-align: center;
}

.no-answer > :global(svg) { width: 2.75rem; height: 2.75rem; color: var(--primary-text); stroke-width: 1.25; }
.no-answer > :is(p, ul) { max-width: 38rem; }
.no-answer > .flag { width: 100%; max-width: 48rem; }

h2 { font-size: 1.8rem; font-weight: 500; }
ul { display: grid; gap: 0.3rem; margin: 0; padding: 0; font-weight: 600; list-style: none; }

.flag {
  display: flex;
  gap: 0.6rem;
  padding: 0.5rem 0.75rem;
  border-radius: var(--radius);
  background: color-mix(in srgb, var(--caution) 12%, transparent);
  text-align: start;
}

.flag :global(svg) { flex: none; margin-top: 0.15rem; color: var(--caution); }

.suspects { display: flex; gap: 0.4rem; font-weight: 600; }
.suspects :global(svg) { flex: none; margin-top: 0.15rem; color: var(--primary-text); }

/* An answer with many flags still has to fit on one sheet. */
@media print {
  .flag { padding-block: 0.15rem; font-size: 0.8rem; }
}
