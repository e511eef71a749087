.amounts { text-align: end; font-variant-numeric: tabular-nums }
.feed-name { white-space: nowrap }
