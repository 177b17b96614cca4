h3 { margin-top: .2rem; font-size: .95rem }

.lumber { display: grid; grid-template-columns: repeat(3, auto); gap: .4rem }
.lumber button { min-height: 2.75rem; padding-inline: .4rem }
.lumber span { text-transform: capitalize }

.boards { margin: 0; padding: 0; list-style: none }
.boards li { display: flex; align-items: center; gap: .6rem; min-height: 2.9rem; margin: 0 }
.boards li + li { border-top: 1px solid var(--border) }
.boards li > span { flex: 1; font-size: .92rem }
.struck > :is(b, span) { color: var(--muted-foreground); text-decoration: line-through }
.replace { border-color: var(--rot); background: var(--rot); color: white }

dialog button { min-height: 2.75rem }
