.panel > h2:not(:first-child) { margin-top: 0.75rem }
fieldset .row { --gap: 0.5rem 1.25rem }
p.muted { font-size: 0.875rem }
.weeks { display: grid; grid-template-columns: 4rem repeat(2, minmax(0, 1fr)); align-items: baseline; gap: 0.4rem 0.75rem; font-size: 0.875rem }
.weeks input { width: 100% }
