h3 { margin-top: .2rem; font-size: .95rem }

.lumber { display: grid; grid-template-columns: repeat(3, auto); gap: .4rem }
.lumber button { min-height: 2.75rem; padding-inline: .4rem }
.lumber span { text-transform: capitalize }

.boards { margin: 0; padding: 0; list-style: none }
.boards li + li { border-top: 1px solid var(--border) }

/* Each button keeps its column, and a board's state goes under its name. */
.boards li { display: grid; grid-template-columns: auto 1fr auto auto auto; align-content: center; align-items: center; min-height: 2.9rem; margin: 0 }
.boards li > b { grid-area: 1 / 1 / 3; margin-right: .5rem }
.boards li > span { grid-area: 1 / 2; font-size: .92rem; line-height: 1.25 }
.boards li > span:has(+ .replace) { grid-row-end: 3 }
.boards small { grid-area: 2 / 2 / 3 / 4; line-height: 1.25 }
.boards button { grid-row: 1 / 3; margin-left: .3rem }
.replace { grid-column: 3; padding-inline: .6rem }
.move { grid-column: 4; padding-inline: .6rem }
.boards .icon { grid-column: 5 }

.gone > :is(b, span) { color: var(--muted-foreground); text-decoration: line-through }
.replace { border-color: var(--rot); background: var(--rot); color: white }

dialog button { min-height: 2.75rem }
