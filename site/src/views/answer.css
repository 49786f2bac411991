h2 { font-size: clamp(1.4rem, 2.6vw, 2rem); font-weight: 500; line-height: 1.15; }
h2 em { color: var(--primary-text); font-style: normal; font-weight: 700; }
.summary strong { white-space: nowrap; }
