.reminders { display: grid; gap: .4rem }

/* It stays on the page, so that a screen reader hears a reminder arrive. */
.reminders:not(:has(.reminder)) { position: absolute }

.reminder {
  display: flex;
  flex-wrap: wrap;
  align-items: center;
  gap: .4rem;
  padding: .5rem .5rem .5rem .8rem;
  border-radius: var(--radius);
  background: var(--note);
  color: var(--foreground);
}

span { flex: 1 1 15rem; font-size: .92rem; font-weight: 600 }
button { min-height: 2.75rem }
button:not(.primary) { border-color: var(--border); background: var(--card) }
