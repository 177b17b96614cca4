.conditions { gap: .55rem; padding-block: .8rem }

.crew { display: flex; align-items: center; gap: .4rem }
.crew button { min-width: 2.75rem; min-height: 2.75rem }
.crew p { display: grid; min-width: 5rem; line-height: 1; text-align: center }
.crew b { font-size: 1.6rem; font-variant-numeric: tabular-nums }
.crew .break { margin-inline-start: auto }

.times { display: grid; grid-template-columns: repeat(2, minmax(0, 1fr)); gap: .75rem }
.time { position: relative }
.time label { gap: .15rem }
.time input { width: 100%; min-width: 0 }
.time .link { position: absolute; top: 0; right: 0; color: var(--muted-foreground); font-size: .8rem }
.times .alert { grid-column: 1 / -1; margin-top: -.35rem; padding: .4rem .8rem; font-size: .9rem }

.margin { display: grid; grid-template-columns: repeat(2, minmax(0, 1fr)); align-items: center; gap: .75rem }
.margin > * { grid-area: auto }
