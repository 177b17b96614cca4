input { width: 5rem }
.today { display: inline-grid; grid-template-columns: auto 6rem; align-items: center; gap: .1rem .6rem; white-space: nowrap }
.today .badge { justify-self: start }
ul { margin: 0; font-size: .9rem }

@media (width < 40rem) { .today { grid-template-columns: 6rem } }
