.capacity { display: grid; gap: 0.3rem; min-width: 8rem;  font-variant-numeric: tabular-nums; }
.bar { position: relative; height: 0.5rem; background: color-mix(in srgb, var(--foreground) 6%, transparent); print-color-adjust: exact; }
.bar span { position: absolute; inset: 0 auto 0 0; }
.on-paper { background: var(--sun); }
.wet { background: var(--rain); }
.bar::after { content: ""; position: absolute; inset: -0.2rem auto -0.2rem calc(100% / 3 - 1px); border-left: 2px solid var(--foreground); }
