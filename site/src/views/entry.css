header { display: grid; grid-template-columns: minmax(0, 3fr) minmax(0, 2fr); gap: 1.25rem 2.5rem; align-items: start; }
.about { display: grid; justify-items: start; gap: 0.7rem; }
.row { --gap: 0.5rem 1.25rem; }
.eyebrow { display: flex; gap: 1.25rem; color: var(--muted-foreground); font-size: 0.9rem; }
.eyebrow a { display: flex; align-items: center; gap: 0.3rem; }

dl { display: grid; grid-template-columns: auto minmax(0, 1fr); gap: 0.3rem 1rem; align-items: baseline; margin: 0; }
dt { color: var(--muted-foreground); font-size: 0.85rem; }
dd { margin: 0; }
.brochure { font: italic 1.15rem var(--font-heading); }

.ruling { display: grid; justify-items: start; gap: 0.5rem; padding: 1rem 1.25rem; background: var(--card); border: 3px double var(--verdict); }
.ruling h2 { color: var(--verdict); }
.aside { color: var(--muted-foreground); }

@media (max-width: 46rem) {
  header { grid-template-columns: minmax(0, 1fr); }
}
