.chart { margin: 0; font-size: 0.8rem; color: var(--muted-foreground) }

figcaption { display: flex; flex-wrap: wrap; align-content: start; gap: 0.15rem 1rem; min-height: 1.4rem }
figcaption b { color: var(--foreground); font-variant-numeric: tabular-nums }

.entry::before {
  content: "";
  display: inline-block;
  width: 0.65rem;
  height: 0.65rem;
  margin-inline-end: 0.35rem;
  border-radius: 2px;
  background: var(--tone);
  vertical-align: middle;
}

.entry.dots::before { border-radius: 50% }
.entry.area::before { opacity: 0.5 }
.entry:is(.line, .dashed)::before { width: 1rem; height: 0; border-top: 2px solid var(--tone); border-radius: 0; background: none }
.entry.dashed::before { border-top-style: dashed }

.plot { position: relative; height: var(--chart-height, 15rem); margin: 1rem 0.6rem 1.6rem 3rem; touch-action: pan-y; cursor: crosshair }
.gridline { position: absolute; inset-inline: 0; border-top: 1px solid var(--border) }
.gridline span { position: absolute; right: calc(100% + 0.55rem); translate: 0 -50% }
.week { position: absolute; top: calc(100% + 0.35rem); translate: -50% }
.cursor { position: absolute; inset-block: 0; border-left: 1px solid var(--foreground); opacity: 0.4 }

.marks, .marks svg { position: absolute; inset: 0; width: 100%; height: 100%; overflow: visible }
polyline { fill: none; stroke: var(--tone); stroke-width: var(--thickness, 2.5px); stroke-linejoin: round; vector-effect: non-scaling-stroke }
.dashed polyline { stroke-dasharray: 6 5 }
polygon { fill: var(--tone); fill-opacity: 0.2 }

.marks span { position: absolute; bottom: 0; translate: -50% }
.bars span { border-radius: 3px 3px 0 0; background: var(--tone) }

.dots span::before {
  content: "";
  position: absolute;
  left: 50%;
  width: 0.75rem;
  height: 0.75rem;
  border: 2px solid var(--card);
  border-radius: 50%;
  background: var(--tone);
  translate: -50% -50%;
}

/* On a phone the legend wraps, and has room kept for it so that the plot stays under a finger. */
@media (max-width: 40rem) {
  figcaption { min-height: 3.8rem }
}
