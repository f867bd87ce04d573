@import "stet/look";

@palette { color: #27547d; gray: warm }

:root {
  --radius: 3px;
  --font-size: 15px;
  --font-heading: "Iowan Old Style", Charter, "Palatino Linotype", Georgia, "Liberation Serif", serif;

  --dry-ground: light-dark(#eef1d6, #2c3320);
  --wet-ground: light-dark(#dce7ee, #1d2c38);
  --rain: light-dark(#3c74a6, #6fa6d6);
  --sun: light-dark(#e8cd85, #8a7438);
  --trouble: light-dark(#b3261e, #ff8f84);
  --hatching: repeating-linear-gradient(135deg, var(--muted-foreground) 0 1px, transparent 1px 5px);
}

/* Stet makes this much room for a notice. Always keeping it stops the page from changing height. */
@media screen {
  body { padding-bottom: 6rem; }
}

h1, h2, h3, p { margin: 0; }
h1, h2, h3 { font-family: var(--font-heading); letter-spacing: -0.01em; }
h1 { font-size: clamp(1.75rem, 4vw, 2.5rem); line-height: 1.1; }
h2 { font-size: 1.5rem; }
h3 { font-size: 1.2rem; }
.detail { display: block; color: var(--muted-foreground); font-size: 0.8rem; font-weight: 400; }
.interval-note { color: var(--foreground); font-weight: 600; }
.venue-link { font: 600 1.1rem var(--font-heading); }

/* Each stage keeps its color wherever it's drawn. */
.stage-ceremony { --stage: light-dark(#6b5aa0, #b3a4e6); }
.stage-drinks { --stage: light-dark(#96680f, #e0b458); }
.stage-dinner { --stage: light-dark(#2c7566, #6cc3b0); }
.stage-dancing { --stage: light-dark(#2f5f9b, #85b2ee); }
.stage-interval { --stage: light-dark(#4d5c69, #b4c2cd); }

.legend { display: flex; flex-wrap: wrap; gap: 0.25rem 1.25rem; margin: 0.4rem 0 0.9rem; padding: 0; list-style: none; color: var(--muted-foreground); font-size: 0.8rem; }
.legend li { display: flex; align-items: center; gap: 0.4rem; margin: 0; }
.legend li::before { content: ""; width: 1.1rem; height: 0.55rem; print-color-adjust: exact; }
.key-rain::before { background: var(--rain); }
.key-sun::before { background: var(--sun); }
.key-reset::before { background: var(--hatching); outline: 1px solid var(--muted-foreground); }
.key-interval::before { background: var(--stage); }
.key-trouble::before { background: var(--trouble); }
.legend .key-mark::before { width: 2px; height: 0.9rem; background: var(--foreground); }

@media (min-width: 40rem) {
  .ledger td { padding-block: 0.6rem; }
}

.comparison td { vertical-align: top; }

.verdict-passes { --verdict: light-dark(#226343, #79cfa0); }
.verdict-near_miss { --verdict: light-dark(#8a5a00, #e8b85c); }
.verdict-ruled_out { --verdict: var(--trouble); }
