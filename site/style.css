@import "stet/look";

@palette { color: #c2410c; gray: warm; buttons: ink }

:root {
  --radius: .6rem;
  --panel-radius: 1rem;
  --font-size: 16px;
  --lawn: light-dark(#e4ead9, #1c261f);
  --note: light-dark(#fdf0cf, #332a14);
  --open: #d9400b;
  --rot: #5b2a12;
  --go: #13803f;
  --go-text: light-dark(#0f6b34, #6fdc9a);
}

h1, h2, h3, p { margin: 0 }

.app {
  display: grid;
  grid-template-columns: minmax(0, 1fr);
  gap: .7rem;
  max-width: 78rem;
  margin-inline: auto;
  padding: .7rem clamp(.6rem, 2vw, 1.5rem) 3rem;
}

.box {
  display: grid;
  grid-template-columns: minmax(0, 1fr);
  align-content: start;
  gap: .7rem;
  padding: 1rem;
  border: 1px solid var(--border);
  border-radius: var(--panel-radius);
  background: var(--card);
}

/* A row with a button heads a group, and keeps its shading. */
.box tr:not(:has(button)) { --row-background: var(--card) }

.sample-note { padding: .4rem .8rem; border-radius: var(--radius); background: var(--note); font-size: .9rem }

.roof-screen {
  display: grid;
  grid-template-columns: minmax(0, 1fr) 23rem;
  gap: var(--screen-gap);
  --screen-gap: 1rem;
}

@media (width >= 56rem) {
  /* Each column keeps its own heights, so that a long plan doesn't stretch the banner. */
  .roof-screen { grid-template-rows: auto auto 1fr; row-gap: 0 }
  .roof-screen > :is(.banner, .conditions) { margin-bottom: var(--screen-gap) }
  .roof-screen > .conditions { grid-area: 1 / 2 / 3 }
  .roof-screen > .roof-layout { grid-area: 2 / 1 / 4 }
  .roof-screen > .panel { grid-area: 3 / 2; align-self: start }
}

.two-panes { display: grid; grid-template-columns: minmax(0, 1fr) 23rem; align-items: start; gap: 1rem }

.app [role=tablist] { border: 0 }
.app [role=tabpanel] { padding: 0 }

.last-tap {
  display: flex;
  align-items: center;
  justify-content: space-between;
  gap: 1rem;
  min-height: 3.25rem;
  padding: .4rem .25rem 0 .5rem;
}

@media (width < 56rem) {
  .roof-screen { grid-template-columns: minmax(0, 1fr); --screen-gap: .6rem }
  .roof-screen > .box { scroll-margin-block: 3.5rem .5rem }
}

@media print, (width < 56rem) {
  .two-panes { grid-template-columns: minmax(0, 1fr) }
}
