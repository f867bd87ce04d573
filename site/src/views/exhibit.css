.exhibit { display: grid; flex: 0 0 19rem; gap: 0.3rem; font-size: 0.85rem; --ground: var(--wet-ground); }

@media print, (max-width: 50rem) {
  .exhibit { display: none; }
}
