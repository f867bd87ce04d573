button[aria-pressed="true"] { background: var(--primary); border-color: var(--primary); color: var(--primary-foreground); }

@media print {
  button { display: none; }
}
