.amounts { text-align: end; font-variant-numeric: tabular-nums }
.feed-name { white-space: nowrap }
.remark { display: block; color: var(--muted-foreground); white-space: nowrap }
.suggested { border: 1px dashed var(--input); background: none }
.actions { display: flex; justify-content: end; gap: 0.35rem }
header .row { --gap: 0.5rem }
