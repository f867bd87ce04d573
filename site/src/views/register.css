.register { display: grid; grid-template-columns: 14rem minmax(0, 1fr); gap: 1.25rem 2.5rem; align-items: start; }
.results { display: grid; grid-template-columns: minmax(0, 1fr); gap: 3rem; }

@media (max-width: 60rem) {
  .register { grid-template-columns: minmax(0, 1fr); }
}
