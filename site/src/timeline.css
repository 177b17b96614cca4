.timeline { padding-top: .5rem }
.track { position: relative; height: 2.9rem; border-radius: .5rem; background: #0000003d }

.track > div {
  display: grid;
  position: absolute;
  inset-block: 0;
  place-items: center;
  overflow: hidden;
  font-size: .85rem;
  font-weight: 700;
  white-space: nowrap;
  transition: left .35s, width .35s;
}

/* A label is left out when its stretch is too narrow for it. */
.margin-label, .stretch, .pause { container-type: inline-size }
@container (width < 3.2rem) { .margin-label span { display: none } }
@container (width < 1.4rem) { :is([data-kind=rot], .pause) span { display: none } }
@container (width < 5.6rem) { :is([data-kind=fits], [data-kind=overruns]) span { width: 1ch; overflow: hidden; font-family: monospace } }

.track > .margin { background: repeating-linear-gradient(135deg, #fff3 0 5px, #fff1 5px 10px) }
.track > .margin-label { font-weight: 500 }
.beyond { right: 0; border-radius: 0 .5rem .5rem 0; background: repeating-linear-gradient(105deg, #0007 0 5px, #9cd0ff66 5px 6.5px) }
.track > .line { inset-block: -.25rem; width: 3px; border-radius: 2px; background: white; translate: -1px }

.track > .stretch { inset-block: .35rem; border-radius: .3rem; box-shadow: inset -1.5px 0 #0005 }
[data-kind=open] { background: #ffb057; color: #3a1c00 }
[data-kind=rot] { background: var(--rot); outline: 1.5px solid #ffb057; outline-offset: -1.5px }
[data-kind=fits] { background: #c4f2d4; color: #0c4423 }
[data-kind=overruns] { background: #ffd6d2e6; color: #7d1015; outline: 2px dashed #c3222a; outline-offset: -2px }

.track > .pause { inset-block: .35rem; border-radius: .3rem; background: #22262c; outline: 1.5px solid #fffb; outline-offset: -1.5px }
.pause :global(svg) { display: block }

.track > .departure { width: 0; overflow: visible; border-left: 2px dotted #22262c; outline: 1px solid #fffb; translate: -1px }
.count { position: absolute; top: -.65rem; min-width: 1.2rem; border-radius: .6rem; background: white; color: #22262c; font-size: .75rem; line-height: 1.2rem; text-align: center }
.timeline:has(.departure) { padding-top: .7rem }

.marks { display: flex; flex-wrap: wrap; gap: .1rem 1rem; margin: .2rem 0 0; padding: 0; font-size: .88rem; list-style: none }
.marks li { display: flex; align-items: center; gap: .3rem; margin: 0 }

.ends { display: flex; justify-content: space-between; gap: 1rem; min-width: max-content; margin-top: .4rem; font-size: .88rem }
.ends b { display: flex; align-items: center; gap: .3rem }

@media (width < 56rem) {
  .timeline { padding-top: 0 }
  .track { height: 2.3rem }
}

@media (prefers-reduced-motion) { .track > div { transition: none } }
