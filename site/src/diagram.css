.diagram {
  /* This leaves room below for Undo on a laptop. */
  --drawing-height: clamp(18rem, 100dvh - 28rem, 34rem);
  margin: 0;
  padding: clamp(.4rem, 1.2vw, .8rem);
  border-radius: var(--panel-radius);
  background: radial-gradient(#80808030 1px, transparent 1.5px) 0 0 / 18px 18px,
    var(--lawn);
}

.drawing {
  position: relative;
  width: min(100%, var(--drawing-height) * var(--ratio));
  margin-inline: auto;
}

.drawing > svg {
  display: block;
  width: 100%;
  overflow: visible;
  filter: drop-shadow(0 5px 5px #0004);
}

polygon { vector-effect: non-scaling-stroke; stroke-linejoin: round }

.surface { cursor: pointer }
.material { fill: var(--along) }
:is([data-faces=left], [data-faces=right]) .material { fill: var(--across) }

[data-stage=old_roof] { --along: url(#along-old_roof); --across: url(#across-old_roof) }
[data-stage=tearing_off] { --along: url(#along-tearing_off); --across: url(#across-tearing_off) }
[data-stage=stripped] { --along: url(#along-stripped); --across: url(#across-stripped) }
[data-stage=repaired] { --along: url(#along-repaired); --across: url(#across-repaired) }
[data-stage=waterproofed] { --along: url(#along-waterproofed); --across: url(#across-waterproofed) }
[data-stage=shingled] { --along: url(#along-shingled); --across: url(#across-shingled) }

/* The sun is at the front left. */
.shade { fill: #ffffff14; stroke: #26221e; stroke-width: 1.5px }
[data-faces=left] .shade { fill: #ffffff08 }
[data-faces=back] .shade { fill: #0000001c }
[data-faces=right] .shade { fill: #0000002c }

.edge { fill: none; pointer-events: none }
.edge.open { stroke: var(--open); stroke-width: 8px }
.edge.advised { stroke: #19b45a; stroke-width: 6px; stroke-dasharray: 12 8 }
.edge.selected { stroke: white; stroke-width: 2px }

.pin {
  display: flex;
  position: absolute;
  justify-content: center;
  container-type: inline-size;
  translate: -50% -50%;
  pointer-events: none;
}

/* The selected tag's ring goes under its neighbors. */
.pin:has([aria-pressed=false]) { z-index: 1 }

.pin.crowded-out { visibility: hidden; overflow: clip }

/* The space above is for a tag that overhangs the drawing. */
.below { margin-block: 1.25rem .5rem; text-align: center }

.below ul {
  display: grid;
  grid-template-columns: repeat(auto-fit, var(--label-width, 4.5rem));
  justify-content: center;
  gap: var(--label-gap, 1rem) .25rem;
  margin: var(--label-gap, 1rem) 0 0;
  padding: 0;
}

.below li { display: grid; align-content: start; justify-items: center; gap: .35rem; margin: 0 }

.below small {
  color: var(--foreground);
  font-size: .75rem;
  line-height: 1.15;
  overflow-wrap: anywhere;
  text-wrap: balance;
}

.tag {
  display: grid;
  flex: none;
  place-items: center;
  gap: 0;
  min-width: 2.25rem;
  min-height: 2.25rem;
  padding: .25rem .5rem;
  border-radius: .6rem;
  background: #fffffff0;
  color: #1d1b19;
  box-shadow: 0 1px 4px #0006;
  line-height: 1.1;
  white-space: nowrap;
  pointer-events: auto;
}

.tag b { font-size: 1.15rem; font-weight: 800 }
.tag small { color: inherit; font-size: .72rem; font-weight: 600 }
.tag.open { background: var(--open); color: white }
.tag.fits { background: #d6f5e0; color: #0c5429 }
.tag.advised { background: var(--go); color: white }
.tag[aria-pressed=true] { box-shadow: 0 0 0 3px white, 0 0 0 5px #1d1b19 }

/* The count is inside its tag, so it has room wherever the tag does. */
.rot {
  padding: .1rem .3rem;
  border-radius: .45rem;
  background: var(--rot);
  color: white;
  font-size: .72rem;
  font-weight: 700;
}

.legend {
  display: flex;
  flex-wrap: wrap;
  justify-content: center;
  gap: .3rem 1rem;
  margin-block: .75rem .25rem;
  color: var(--foreground);
  font-size: .8rem;
}

.legend span { display: flex; align-items: center; gap: .35rem }
.swatch { flex: none; width: 1.3em; height: 1.3em; border-radius: .3em }

@media (width >= 40rem) { .diagram { --label-width: 7rem } }

@media (width < 40rem) {
  .tag { min-width: 2rem; min-height: 2rem; padding: .1rem }
  .tag small { display: none }
  .rot { padding-inline: .1rem }
}

@container (width < 5.75rem) { .tag small { display: none } }

@container (width < 2.4rem) {
  .tag { min-width: 85cqw; padding: 0; border-radius: .3rem }
  .tag b { font-size: .9rem }
  .rot { padding-inline: .1rem; border-radius: .3rem }

  /* The ring stops short of the next tag. */
  .tag[aria-pressed=true] { box-shadow: 0 0 0 min(3px, 9cqw) white, 0 0 0 min(5px, 15cqw) #1d1b19 }
}

@container (width < 2rem) { .rot { width: min-content; white-space: normal } }
