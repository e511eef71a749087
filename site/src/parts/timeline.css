.timeline { display: flex; gap: 3px; padding: 0; list-style: none }
.timeline li { flex-basis: 0; min-width: 0; margin: 0 }
.days { display: flex; gap: 3px }
.days span { flex: 1; height: 0.9rem; border-radius: 3px; background: color-mix(in srgb, var(--feed) 28%, transparent) }
.days .logged { background: var(--feed) }
.days .today { outline: 2px solid var(--foreground) }
.name { display: block; margin-top: 0.3rem; overflow: hidden; color: var(--muted-foreground); font-size: 0.8rem; text-overflow: ellipsis }

@media (max-width: 56rem) {
  .timeline, .days { gap: 1px }
  .name { font-size: 0.65rem }
  li:last-child .name { float: inline-end }
}
