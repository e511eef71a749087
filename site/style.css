@import "stet/look";

@palette { color: #2f6b45; gray: warm }

:root {
  --font-heading: "Iowan Old Style", "Palatino Linotype", Palatino, Georgia, serif;
  --radius: 10px;
  --paper: light-dark(#f7f3e8, #171613);
  --cover: light-dark(#24402e, #1c2f23);
  --flock: light-dark(#2f7a4a, #6fc58c);
  --water: light-dark(#3f87b8, #6db3e0);
  --alarm: light-dark(#c9412b, #f0836f);
}

.feed-starter { --feed: #ecca5f }
.feed-grower { --feed: #e09a38 }
.feed-finisher { --feed: #b4602f }
.feed-withdrawal { --feed: #85629b }

.tone-flock { --tone: var(--flock); --thickness: 3px }
.tone-guide { --tone: var(--input); --thickness: 1.5px }
.tone-measured { --tone: var(--foreground) }
.tone-feed { --tone: #d58a28 }
.tone-water { --tone: var(--water) }
.tone-alarm { --tone: var(--alarm) }
.tone-1 { --tone: #dd9326; --thickness: 1.75px }
.tone-2 { --tone: #4a90c4; --thickness: 1.75px }
.tone-3 { --tone: #9a72b5; --thickness: 1.75px }
.tone-4 { --tone: #d0604c; --thickness: 1.75px }
.tone-5 { --tone: #3aa8a8; --thickness: 1.75px }
.tone-6 { --tone: #94897a; --thickness: 1.75px }

body, .shell { background: var(--paper) }
main.flow { max-width: 76rem }
main.flow > * { margin-block: 0 1rem }
main.flow > header :is(button, .button):not(dialog *):not(.primary) { border: 1px solid var(--border); background: var(--card) }
h1 { font-size: 2rem }
h2 { font: 600 1.3rem/1.3 var(--font-heading) }

/* The bar along the top is the book's cloth cover. */
.shell > header { background: var(--cover); color: #fdf8ec; border: 0 }
.shell > header .brand { color: inherit; font: 600 1.1rem var(--font-heading) }
@media (min-width: 48rem) {
  .shell > header nav a { color: #d5e2d3 }
  .shell > header nav a:is(:hover, [aria-current]) { background: #ffffff24; color: #fff }
  .shell > header nav a svg { color: inherit }
}

.brand img { width: 2rem; height: 2rem }

.panel {
  display: grid;
  grid-template-columns: minmax(0, 1fr);
  align-content: start;
  gap: 0.9rem;
  margin-inline: 0;
  padding: 1.25rem;
  border: 1px solid var(--border);
  border-radius: calc(var(--radius) + 4px);
  background: var(--card);
}

.panel tr { --row-background: var(--card) }
.panel thead th { background: var(--card) }
.panel > header { display: flex; flex-wrap: wrap; align-items: start; justify-content: space-between; gap: 0.5rem }
.panel > *, .panel :is(h2, hgroup, p) { margin: 0 }
.panel hgroup p { color: var(--muted-foreground); font-size: 0.875rem }

.beside { display: grid; grid-template-columns: 25rem minmax(0, 1fr); gap: 1rem }
.beside.side-last { grid-template-columns: minmax(0, 1fr) 22rem }
.beside > .stack { --gap: 1rem }
.beside > .stack > :last-child { flex-grow: 1 }
.beside .panel { margin: 0 }

.fields { display: grid; grid-template-columns: repeat(var(--across, 3), minmax(0, 1fr)); gap: 0.75rem; align-items: start }
.fields.two { --across: 2 }
.fields input { width: 100%; min-width: 0 }
.fields label { margin: 0 }

/* A field's message goes under the whole group, so that it doesn't take another field's place. */
.fields > .field-error { grid-column: 1 / -1; order: 1; margin: 0 }

.growth { --chart-height: 13rem }
.water { --chart-height: 7.5rem }

.figures { display: grid; grid-template-columns: repeat(4, minmax(0, 1fr)); gap: 1rem }
.figures > .panel { gap: 0.15rem; padding: 1rem 1.25rem }
.figures :is(dt, dd) { margin: 0; color: var(--muted-foreground); font-size: 0.875rem }
.figures dt + dd { color: var(--foreground); font: 600 1.75rem/1.25 var(--font-heading); font-variant-numeric: lining-nums }

.feed-name::before {
  content: "";
  display: inline-block;
  width: 0.65em;
  height: 0.65em;
  margin-inline-end: 0.4em;
  border-radius: 3px;
  background: var(--feed);
}

@media (max-width: 56rem) {
  .beside, .beside.side-last { grid-template-columns: minmax(0, 1fr) }
  .figures { grid-template-columns: repeat(2, minmax(0, 1fr)); gap: 0.6rem }
  .figures dt + dd { font-size: 1.35rem }
  .panel, .figures > .panel { padding: 0.9rem }
}
