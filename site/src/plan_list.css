.plan { margin: 0; padding: 0; list-style: none }
.plan li { display: flex; align-items: center; gap: .3rem; min-height: 3rem; margin: 0; padding-block: .15rem; border-top: 1px solid var(--border) }
.plan p { flex: 1; font-size: .92rem; line-height: 1.25 }
.plan small { display: inline-block; margin-inline-end: .5em; color: var(--muted-foreground) }
.plan button { flex: none; min-width: 2.75rem; padding-inline: .6rem }

.additions { display: grid; grid-template-columns: repeat(2, minmax(0, 1fr)); gap: .75rem }
.additions button { padding-inline: .4rem }

button { min-height: 2.75rem }
