/* Only the choices scroll, so that the question and Cancel stay in sight. */
.question { display: flex; flex-direction: column; gap: .7rem; max-height: calc(100dvh - 8rem) }
.choices { display: grid; grid-auto-rows: max-content; gap: .4rem; margin: -.25rem; padding: .25rem; overflow-y: auto }

button { flex: none; min-height: 2.75rem }
.choices button { justify-content: start; height: auto; padding-block: .4rem; text-align: start; white-space: normal }
b { flex: none; min-width: 1.5rem }
span { overflow-wrap: anywhere }
small { display: block; font-weight: 400 }
