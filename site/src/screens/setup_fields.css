.panel > h2:not(:first-child) { margin-top: 0.75rem }
p.muted { font-size: 0.875rem }
.weeks { display: grid; grid-template-columns: 4rem repeat(2, minmax(0, 1fr)); align-items: baseline; gap: 0.4rem 0.75rem; font-size: 0.875rem }
.weeks input { width: 100% }
