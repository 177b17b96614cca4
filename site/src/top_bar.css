.top-bar { display: flex; align-items: center; gap: .4rem 1rem }
hgroup { flex: 1; min-width: 0 }

hgroup p {
  display: flex;
  align-items: center;
  gap: .3rem;
  color: var(--primary-text);
  font-size: .75rem;
  font-weight: 700;
  letter-spacing: .08em;
  text-transform: uppercase;
}

h1 { font-size: 1.45rem; line-height: 1.15; overflow-wrap: anywhere }

.sample-bar {
  display: flex;
  flex-wrap: wrap;
  align-items: center;
  gap: .4rem;
  padding: .4rem .5rem .4rem .8rem;
  border-radius: var(--radius);
  background: var(--note);
  font-size: .9rem;
}

.sample-bar p { flex: 1 1 20rem }

@media (width < 56rem) {
  .top-bar { flex-wrap: wrap; row-gap: 0 }
  .top-bar :global([role=tablist]) { order: 1; justify-content: space-between; width: 100% }
}

@media print { .top-bar, .sample-bar { display: none } }
