h2 { font-size: clamp(1.4rem, 2.6vw, 2rem); font-weight: 500; line-height: 1.15; }
h2 em { color: var(--primary-text); font-style: normal; font-weight: 700; }
.summary strong { white-space: nowrap; }

.verdict strong { color: var(--tone); }
.verdict strong::before { content: "● " / ""; }
.verdict a { white-space: nowrap; }
.is-agree { --tone: light-dark(#2c7a36, #7fd08a); }
.is-strained { --tone: var(--caution); }
.is-disagree { --tone: var(--alarm); }
.is-unchecked { --tone: var(--muted-foreground); }

footer { display: flex; flex-wrap: wrap; align-items: center; justify-content: space-between; gap: 0.5rem 1rem; }
footer small { color: var(--muted-foreground); }
