.sheet { width: 100%; max-width: 78rem; margin-inline: auto; padding-inline: clamp(1rem, 3vw, 2rem); }

.masthead { background: #1c2f42; color: #f4f1ea; }
.masthead .sheet { display: flex; flex-wrap: wrap; align-items: center; justify-content: space-between; column-gap: 2rem; }
.masthead a { color: inherit; text-decoration: none; outline-color: currentColor; }
.title { display: flex; align-items: center; gap: 0.6rem; padding-block: 0.85rem; font: 600 1.2rem var(--font-heading); }

nav { display: flex; gap: 1.5rem; }
nav a { padding-block: 0.5rem; border-bottom: 2px solid transparent; }
nav a:hover, nav a[aria-current] { border-color: currentColor; }

main { display: grid; grid-template-columns: minmax(0, 1fr); align-content: start; gap: 1.75rem; min-height: 75vh; padding-block: 1.75rem 3rem; }
footer p { padding-block: 1.25rem 2rem; border-top: 1px solid var(--border); color: var(--muted-foreground); font-size: 0.85rem; }

@media print {
  .masthead { background: none; color: inherit; }
}
