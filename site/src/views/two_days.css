.two-days { display: grid; grid-template-columns: repeat(2, minmax(0, 1fr)); gap: 1.25rem; }

.one-day { display: grid; grid-template: auto 1fr / minmax(0, 1fr); }
.picture, .account { display: grid; grid-template-columns: minmax(0, 1fr); align-content: start; gap: 0.7rem; padding: 0.8rem 1.1rem; background: var(--card); border: 1px solid var(--border); }
.picture { padding-bottom: 0; border-top: 4px solid var(--sky); border-bottom: 0; }
.account { border-top: 0; }
h3 { display: none; }

/* The rain falls only while the day plays. */
.playing { --rainfall: infinite; }

.dry-day { --sky: var(--sun); --ground: var(--dry-ground); }
.wet-day { --sky: var(--rain); --ground: var(--wet-ground); }
h2 { display: flex; align-items: center; gap: 0.5rem; font-size: 1.3rem; }

figure { margin: 0; }
figcaption { margin-top: 0.5rem; font-weight: 600; font-size: 0.93rem; }

.itinerary { margin: 0; padding: 0; list-style: none; }
.itinerary li { display: grid; grid-template-columns: 6.75rem minmax(0, 1fr); gap: 0.5rem; align-items: start; margin: 0; padding-block: 0.5rem; border-top: 1px solid var(--border); }
.times { padding-left: 0.5rem; border-left: 0.3rem solid var(--stage); font-size: 0.9rem; font-variant-numeric: tabular-nums; }
.reason { margin-top: 0.2rem; font-size: 0.9rem; }
.snag { margin-top: 0.2rem; color: var(--trouble); font-size: 0.9rem; }

/* A phone shows the two pictures together, so that both can be watched as the day plays. */
@media screen and (max-width: 46rem) {
  .two-days { grid-template-columns: minmax(0, 1fr); gap: 0.75rem; }
  .one-day { display: contents; }
  .picture, .account { padding: 0.6rem; border: 1px solid var(--border); border-top: 4px solid var(--sky); }
  .account { order: 1; }
  h3 { display: block; }
}
