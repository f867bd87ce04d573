input { width: 100%; min-width: 0; padding-right: 0; font-size: 1.05rem; font-weight: var(--number-weight, 400); font-variant-numeric: tabular-nums; }
input:invalid { color: var(--trouble); text-decoration: underline wavy; }
.unit { padding-right: 0.5rem; color: var(--muted-foreground); }

.arrows { display: grid; margin: -0.25rem 0 -0.25rem -0.5rem; visibility: hidden; color: var(--muted-foreground); font-size: 0.75rem; line-height: 0; cursor: default; user-select: none; }
.input:hover .arrows, .input:focus-within .arrows { visibility: visible; }
.arrows > :hover { color: var(--foreground); }

@media (max-width: 70rem), (pointer: coarse) {
  .arrows { display: none; }
}

@media (max-width: 70rem) {
  .unit { padding-right: 0; font-size: 0.85rem; }
}
