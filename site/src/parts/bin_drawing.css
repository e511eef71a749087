.bin { margin: 0 }
svg { display: block; width: 100%; max-width: 20rem; margin-inline: auto; stroke-linecap: round; stroke-linejoin: round }
.frame, .wall { fill: none; stroke: var(--input); stroke-width: 2 }
.wall { fill: var(--secondary) }
.inside { fill: var(--muted) }
.layer { fill: var(--feed) }
.ribs { stroke: var(--foreground); stroke-opacity: 0.12 }
.auger { fill: none; stroke: var(--input); stroke-width: 5 }
.roof { fill: none; stroke: var(--alarm); stroke-width: 6 }
.ground { stroke: var(--flock); stroke-width: 3 }
text { fill: var(--foreground); font: 600 36px var(--font-heading) }
text.small { fill: var(--muted-foreground); font: 13px var(--font-sans) }
figcaption { display: flex; flex-wrap: wrap; justify-content: center; gap: 0.2rem 1rem; margin-top: 0.5rem; font-size: 0.875rem }
