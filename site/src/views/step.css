.step { counter-increment: step; scroll-margin-top: 0.75rem; }

h2 { display: flex; align-items: center; gap: 0.6rem; font-size: 1.45rem; font-weight: 500; line-height: 1.15; }

h2::before {
  content: counter(step);
  display: grid;
  flex: none;
  place-items: center;
  width: 1.7rem;
  height: 1.7rem;
  border: 1.5px solid;
  border-radius: 50%;
  color: var(--primary-text);
  font: 700 0.85rem var(--font-sans);
}
