.notice { display: flex; align-items: baseline; gap: 0.75rem; padding: 0.8rem 1.1rem; border: 1px solid color-mix(in srgb, currentColor 30%, transparent); border-radius: var(--radius) }
.notice p { max-width: none; margin: 0; color: var(--foreground) }
.notice :global(svg) { flex: none; width: 1.25rem; height: 1.25rem; translate: 0 0.3rem }
.notice :is(button, .button) { margin: 0.1rem; border: 1px solid var(--border); background: var(--card) }
.danger { background: var(--destructive-soft); color: var(--destructive) }
.warning { background: var(--warning-soft); color: var(--warning) }
.reminder { background: var(--selected); color: var(--flock) }
