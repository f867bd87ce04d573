section { outline: none; }
th { height: auto; padding-block: 0.5rem; vertical-align: bottom; white-space: normal; }
th:first-child { width: 8.5rem; }
.heading { display: flex; align-items: start; gap: 0.5rem; min-width: 12rem; padding-bottom: 0.4rem; }
.answer { max-width: 24rem; }
.verdict { color: var(--verdict); font: 600 1.15rem var(--font-heading); }
.spoiled { color: var(--trouble); font-weight: 600; }
.obstacle { margin-top: 0.2rem; font-size: 0.85rem; }

@media screen {
  .paper-only { display: none; }
}

@media print {
  button, .screen-only { display: none; }
  .paper-only + .paper-only { break-before: page; }
  .heading { min-width: 0; }
}
