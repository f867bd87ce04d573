form { display: grid; gap: 1.1rem; }
fieldset { display: grid; gap: 0; margin: 0; padding: 0; border: 0; }
legend { width: 100%; margin-bottom: 0.3rem; padding: 0 0 0.3rem; border-bottom: 1px solid var(--foreground); font-weight: 700; font-size: 0.9rem; }

.option { display: flex; align-items: center; gap: 0.5rem; width: 100%; margin: 0; padding: 0.22rem 0.4rem; font-size: 0.93rem; cursor: pointer; }
.option input { margin: 0; }
.option:hover { background: color-mix(in srgb, var(--rain) 8%, transparent); }
.option:has(:checked) { background: color-mix(in srgb, var(--rain) 14%, transparent); font-weight: 600; }
.count { margin-left: auto; font-variant-numeric: tabular-nums; }
.none-left { color: var(--muted-foreground); }

.active { display: flex; flex-wrap: wrap; align-items: center; gap: 0.4rem 0.6rem; margin: 0.5rem 0; font-size: 0.9rem; }
.opener { display: none; }
.done { position: sticky; bottom: 0; width: 100%; margin-top: 1.5rem; box-shadow: 0 0.5rem 0 1.25rem var(--popover); }

@media (max-width: 60rem) {
  .beside { display: none; }
  .opener { display: flex; width: 100%; }
  .option { padding-block: 0.5rem; }
}
