.two-days { display: grid; grid-template-columns: repeat(2, minmax(0, 1fr)); gap: 1.25rem; }

.one-day { display: grid; grid-template-columns: minmax(0, 1fr); align-content: start; gap: 0.8rem; padding: 0.9rem 1.1rem; background: var(--card); border: 1px solid var(--border); border-top: 4px solid var(--sky); }
.playing { --rainfall: running; }
.dry-day { --sky: var(--sun); --ground: light-dark(#eef1d6, #2c3320); }
.wet-day { --sky: var(--rain); --ground: light-dark(#dce7ee, #1d2c38); }
h2 { display: flex; align-items: center; gap: 0.5rem; font-size: 1.3rem; }

.itinerary { margin: 0; padding: 0; list-style: none; }
.itinerary li { display: grid; grid-template-columns: 6.75rem minmax(0, 1fr); gap: 0.5rem; align-items: start; margin: 0; padding-block: 0.5rem; border-top: 1px solid var(--border); }
.times { padding-left: 0.5rem; border-left: 0.3rem solid var(--stage); font-size: 0.9rem; font-variant-numeric: tabular-nums; }
.snag { margin-top: 0.2rem; color: var(--trouble); font-size: 0.9rem; }

@media screen and (max-width: 46rem) {
  .two-days { grid-template-columns: minmax(0, 1fr); }
  .one-day { padding-inline: 0.6rem; }
}
