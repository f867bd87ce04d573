.player { position: sticky; z-index: 2; top: 0; display: flex; flex-wrap: wrap; align-items: center; gap: 0.5rem 1rem; margin-top: -0.6rem; padding-block: 0.6rem 0.75rem; background: var(--background); }
.primary { min-width: 8.5rem; }
.now { min-width: 3.6rem; font: 600 1.5rem var(--font-heading); font-variant-numeric: lining-nums tabular-nums; }
input { flex: 1 1 5rem; width: auto; min-width: 0; }

@media (max-width: 46rem) {
  .segmented { width: 100%; }
  .segmented button { flex: 1; padding-inline: 0.25rem; }
}

@media print {
  .player > :not(.now) { display: none; }
}
