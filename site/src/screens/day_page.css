/* The page has a ledger's red rule down its margin. */
.day-page { border-inline-start: 4px double var(--alarm); border-start-start-radius: 0; border-end-start-radius: 0 }
.day-page .row { --gap: 0.35rem }
textarea { min-height: 0 }
form { max-width: none; gap: 0.8rem }
.planned { display: flex; align-items: center; justify-content: space-between; gap: 0.75rem; padding: 0.5rem 0.75rem; border-radius: var(--radius); background: var(--selected); font-size: 0.875rem }
.planned button { flex: none }
