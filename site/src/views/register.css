.register { display: grid; grid-template-columns: 14rem minmax(0, 1fr); gap: 1.25rem 2.5rem; align-items: start; }
.opening { display: flex; align-items: center; justify-content: space-between; gap: 3rem; margin-bottom: -0.5rem; }
.lead { max-width: 42rem; margin-top: 0.5rem; font-size: 1.1rem; }
.results { display: grid; grid-template-columns: minmax(0, 1fr); gap: 3rem; }

header { display: flex; flex-wrap: wrap; align-items: baseline; gap: 0.25rem 1.25rem; }
header h2 { margin-right: auto; }

@media (max-width: 60rem) {
  .register { grid-template-columns: minmax(0, 1fr); }
}
