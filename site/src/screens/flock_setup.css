.setup { display: grid; grid-template-columns: repeat(2, minmax(0, 1fr)); gap: 1rem; max-width: none }
.setup > :global(.panel) { margin: 0 }
.setup > :global(:not(.panel)) { grid-column: 1 / -1 }

@media (max-width: 56rem) {
  .setup { grid-template-columns: minmax(0, 1fr) }
}
