input { width: 5rem }
.today { display: inline-grid; grid-template-columns: auto 6rem; align-items: center; gap: .1rem .6rem; white-space: nowrap }
.today .badge { justify-self: start }
ul { margin: 0; font-size: .9rem }

/* The heading leaves the same room for a badge as the figures under it do. */
.box :global(thead th:nth-child(2) > *) { margin-inline-end: 6.6rem }

/* The diary goes below until there's room beside it for every column of the table. */
@media (width < 72rem) { .two-panes { grid-template-columns: minmax(0, 1fr) } }

@media (width < 40rem) { .today { grid-template-columns: 6rem } }
