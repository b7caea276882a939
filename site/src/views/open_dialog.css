/* It hangs from the top, so that its fields keep still while the result changes size. */
.opening {
  --gap-above: clamp(0.5rem, 50dvh - 22rem, 8rem);
  width: min(68rem, 100vw - 1rem);
  max-width: none;
  max-height: calc(100dvh - var(--gap-above) - 0.5rem);
  margin-top: var(--gap-above);
  background: var(--panel);
}

.opening::backdrop { background: #08060cd9 }

h2 { overflow: hidden; outline: none; font: 500 1.5rem var(--font-heading); text-overflow: ellipsis; white-space: nowrap }

.sides { display: grid; grid-template-columns: 22rem minmax(0, 1fr); gap: 1rem 1.5rem }
.choices, .result { display: grid; grid-template-columns: minmax(0, 1fr); gap: 0.8rem; align-content: start }
.choices > *, .result > * { margin: 0 }

.parts { max-height: 15rem; padding-inline: 0.7rem; border-radius: 0.75rem; background: var(--well); overflow-y: auto }
.part { display: flex; align-items: center; gap: 0.8rem; min-height: 2.75rem }
.part span { display: grid; flex: 1; min-width: 0; line-height: 1.2 }
.part b { overflow: hidden; text-overflow: ellipsis; white-space: nowrap }
.part small { color: var(--muted-foreground) }
.part label { display: flex; align-items: center; gap: 0.35rem; margin: 0; font-weight: 400 }

.pair { display: grid; grid-template-columns: repeat(2, minmax(0, 1fr)); gap: 0.5rem }
.pair :global(label) { margin: 0 }
.pair :global(:is(input, select)) { width: 100%; min-width: 0 }

.summary { display: flex; align-items: center; gap: 0.9rem }
.summary p { flex: 1; margin: 0 }

.preview { --usual-height: 12rem }
.preview :global(.note) { transition: none }
.squeezed :global(.axis span:not(.home)) { display: none }

.changes { padding-left: 1.1rem; font-size: 0.85rem }
.changes li { margin: 0.15rem 0 }

@media (width < 50rem) {
  .sides { grid-template-columns: minmax(0, 1fr) }
}
