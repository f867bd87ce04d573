section { outline: none; }
ul { margin: 0.75rem 0 0; padding: 0; list-style: none; border-top: 1px solid var(--foreground); }
li { margin: 0; padding-block: 0.7rem; border-bottom: 1px solid var(--border); }

.near-miss { display: grid; grid-template-columns: 15rem minmax(0, 1fr) auto; gap: 0.4rem 1.25rem; align-items: start; }
.obstacle-heading { color: var(--trouble); font-weight: 700; letter-spacing: 0.04em; font-variant-caps: all-small-caps; font-size: 1rem; }
.obstacle { display: block; }

.others { display: grid; grid-template-columns: repeat(auto-fill, minmax(min(22rem, 100%), 1fr)); column-gap: 2.5rem; }
.others li { display: flex; align-items: baseline; justify-content: space-between; gap: 1rem; }
.tally { white-space: nowrap; font-size: 0.9rem; }

@media (max-width: 42rem) {
  .near-miss { grid-template-columns: minmax(0, 1fr) auto; }
  .near-miss p { grid-area: 2 / 1 / 3 / -1; }
}
