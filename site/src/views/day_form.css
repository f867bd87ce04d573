.day {
  display: grid;
  grid-template-columns: repeat(7, minmax(0, 1fr));
  gap: 0.75rem 1.25rem;
  align-items: start;
  padding: 1rem 1.25rem 0.75rem;
  background: var(--card);
  border: 1px solid var(--border);
}

select { width: 100%; min-width: 0; font-size: 1.05rem; font-variant-numeric: tabular-nums; }
.guests { --number-weight: 700; }

.name::before {
  content: "";
  display: inline-block;
  width: 0.65em;
  height: 0.65em;
  margin-right: 0.45em;
  background: var(--stage);
}

@media (max-width: 70rem) {
  /* The guests and the start share one row, and the four stages share the next. */
  .day { grid-template-columns: repeat(12, minmax(0, 1fr)); gap: 0.5rem; padding: 0.75rem; }
  label { grid-column: span 4; }
  .length { grid-column: span 3; }
}

@media (max-width: 32rem) {
  .guests, .length { grid-column: span 6; }
  .start { grid-column: span 12; }
}
