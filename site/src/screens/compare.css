.age { display: grid; grid-template-columns: 10rem minmax(0, 1fr); align-items: center; gap: 1rem }
.age strong { font: 600 1.3rem var(--font-heading) }
.age input { width: 100%; max-width: none }
.meaning { padding-bottom: 0.75rem; color: var(--muted-foreground); font-size: 0.875rem }
.panel { --chart-height: 19rem }
