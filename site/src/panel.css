header { display: flex; align-items: center; justify-content: space-between; gap: .75rem }
header .muted { white-space: nowrap }
h2 { display: flex; align-items: center; gap: .5rem; font-size: 1.2rem; overflow-wrap: anywhere }

.letter {
  display: grid;
  flex: none;
  place-items: center;
  min-width: 2rem;
  height: 2rem;
  border-radius: .5rem;
  background: var(--foreground);
  color: var(--background);
}

/* Two lines are kept for it, so that the buttons stay under the foreman's thumb. */
.outlook { min-height: 2lh; font-size: .92rem; line-height: 1.35 }
.outlook.fits { color: var(--go-text); font-weight: 600 }

.steps { display: grid; gap: .3rem }

.step { justify-content: start; gap: .7rem; width: 100%; min-height: 2.75rem; font-size: 1rem }
.step > span { flex: 1; text-align: start }
.step small { color: inherit; font-weight: 400 }
.step:disabled { opacity: 1; border-style: dashed; background: none; color: var(--muted-foreground); box-shadow: none }
.step.done { border-color: transparent; background: var(--muted) }
