.setup { display: grid; grid-template-columns: repeat(2, minmax(0, 1fr)); gap: 1rem; max-width: none }
.setup > :global(.panel) { margin: 0 }
.setup > :global(:not(.panel)) { grid-column: 1 / -1 }

@media (max-width: 56rem) {
  .setup { grid-template-columns: minmax(0, 1fr) }
}

/* A draft from another day is listed in full, which in one column would push the form out of sight. */
.setup :global(dl) { display: grid; grid-template-columns: repeat(auto-fill, 8.5rem 6rem); align-items: baseline; gap: 0.2rem 0 }
.setup :global(dl > *) { margin: 0 }
.setup :global(dl ~ button) { margin-inline-end: 0.5rem }
