.measure { width: min(60rem, 100vw - 1rem); max-width: none; padding: clamp(.8rem, 3vw, 1.5rem) }

form { display: grid; grid-template-columns: repeat(2, minmax(0, 1fr)); align-items: start; gap: 1rem; max-width: none }
h2, footer { grid-column: 1 / -1 }

.preview {
  --drawing-height: 18rem;
  display: grid;
  position: sticky;
  top: 0;
  z-index: 1;
  gap: .3rem;
  margin: 0;
  padding: .8rem;
  border-radius: var(--panel-radius);
  background: var(--lawn);
  text-align: center;
}

.preview b { color: white; line-height: 1; text-shadow: 0 1px 3px black }

/* The preview stays over the fields, so its list is kept to bare letters. */
.preview :global(.below) { --label-width: 1.5rem; --label-gap: .2rem; max-height: 5rem; margin: 0; overflow-y: auto }
.preview :global(.below b) { color: inherit; text-shadow: none }
.preview :global(.where) { display: none }

.preview figcaption { margin: 0; color: var(--foreground); font-weight: 600 }

.fields { display: grid; grid-template-columns: minmax(0, 1fr); gap: .8rem }

fieldset {
  display: grid;
  grid-template-columns: repeat(3, minmax(0, 1fr));
  align-items: end;
  gap: .6rem;
  min-width: 0;
  padding: .8rem;
  border: 1px solid var(--border);
  border-radius: var(--radius);
}

fieldset label { font-size: .85rem }
fieldset :is(select, input:not([type=checkbox])) { width: 100%; min-width: 0; font-size: 1rem }
input:user-invalid { border-color: var(--destructive) }
.whole { grid-column: 1 / -1 }
.side { grid-column: span 2 }

@media (width < 46rem) {
  form { grid-template-columns: minmax(0, 1fr) }
  .preview { --drawing-height: 8rem; top: -.8rem; padding: .5rem }
}
