.amounts { text-align: end; font-variant-numeric: tabular-nums }
.feed-name { white-space: nowrap }
.remark { display: block; color: var(--muted-foreground); white-space: nowrap }
.suggested { border: 1px dashed var(--input); background: none }
