.figures { display: grid; grid-template-columns: repeat(auto-fit, minmax(10rem, 1fr)); gap: 1.25rem; margin: 0 0 0.75rem; }
.figures > div { padding-top: 0.5rem; border-top: 1px solid var(--foreground); }
dt { font-weight: 700; font-size: 0.9rem; color: var(--foreground); }
dd { margin: 0; color: var(--muted-foreground); font-size: 0.85rem; }
.figure { margin-block: 0.15rem; color: var(--foreground); font: 600 1.6rem var(--font-heading); }
.on-paper { margin-top: 0.4rem; }
#schedule p { margin-bottom: 0.75rem; }
