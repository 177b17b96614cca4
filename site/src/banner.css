.banner {
  --tone: #4a4f57;
  display: grid;
  grid-template: auto 1fr / minmax(0, 1fr);
}

[data-tone=go] { --tone: #14663a }
[data-tone=hold] { --tone: #2c4a6e }
[data-tone=warn] { --tone: #8f5200 }
[data-tone=danger] { --tone: #a3151b }
[data-tone=dry] { --tone: #14609f }

h2, .reasons { padding-inline: 1.25rem; background: var(--tone); color: white; transition: background .3s }

h2 {
  display: flex;
  align-items: center;
  gap: .6rem;
  padding-block: .9rem .3rem;
  border-radius: var(--panel-radius) var(--panel-radius) 0 0;
  font-size: clamp(1.35rem, 3.2vw, 2.1rem);
  font-weight: 800;
}

h2 :global(svg) { flex: none; width: 1em; height: 1em }

.reasons {
  display: grid;
  align-content: space-between;
  gap: .4rem;
  padding-bottom: .8rem;
  border-radius: 0 0 var(--panel-radius) var(--panel-radius);
}

.jump { display: none }

/* On a phone the headline stays in sight while the foreman scrolls down to tap. */
@media (width < 56rem) {
  .banner { display: contents }
  .jump { display: flex; min-height: 2.75rem }
  h2 { position: sticky; top: 0; z-index: 2; padding-block: .65rem }
  h2, .reasons { padding-inline: .9rem }
  .reasons { margin-top: calc(-1px - var(--screen-gap)) }
  .reasons p { min-height: 3lh; font-size: .92rem; line-height: 1.35 }
}
