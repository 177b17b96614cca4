ol { max-height: 32rem; margin: 0; padding: 0; overflow-y: auto; list-style: none; font-size: .92rem }
li { display: flex; align-items: center; gap: .6rem; margin: 0; padding: .3rem .3rem .3rem 0 }
.date { border-bottom: 1px solid var(--border); font-weight: 600 }
.when { min-width: 4.4rem; color: var(--muted-foreground); font-variant-numeric: tabular-nums; text-align: end }
.what { flex: 1 }
