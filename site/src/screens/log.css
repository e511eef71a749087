/* Eleven columns fit a laptop's screen only with less padding than a table usually has. */
.log :global(:is(th, td)) { padding-inline: 0.55rem }
.log :global(td.wrap) { min-width: 9rem }
