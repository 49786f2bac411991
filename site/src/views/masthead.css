.masthead {
  position: relative;
  overflow: hidden;
  padding-block: 1.6rem 1rem;
  background: linear-gradient(110deg, #1d1613 40%, #3b2014);
  color: #f6ebe0;
}

.page-width { position: relative; }

.pit { position: absolute; top: 0; right: 0; height: 100%; fill: none; stroke: #d9834a; stroke-width: 1.4; }

h1 { margin: 0; color: inherit; font-size: clamp(1.8rem, 4vw, 2.6rem); font-weight: 500; line-height: 1.1; }
h1 em { color: #f09a5e; }

.lede { max-width: 44rem; margin: 0.5rem 0 0.9rem; color: #dccbbd; }

.examples { display: flex; flex-wrap: wrap; gap: 0.4rem; }

.examples button {
  width: auto;
  padding: 0.3rem 0.8rem;
  border: 1px solid #7a6354;
  border-radius: 1rem;
  background: #1d1613b0;
  color: inherit;
  font-size: 0.85rem;
}

.examples button:hover { border-color: #f09a5e; }
.examples button:focus-visible { outline-color: #f6ebe0; }
.examples button[aria-pressed="true"] { border-color: #f09a5e; background: #f09a5e; color: #1d1613; }

.story { margin: 0.55rem 0 0; color: #c4b0a0; font-size: 0.85rem; }

@media (max-width: 62rem) {
  .pit { opacity: 0.25; }
}

@media print {
  .masthead { background: none; color: inherit; }
  .pit, .lede, .examples, .story { display: none; }
}
