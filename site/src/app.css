.page { background: radial-gradient(60rem 32rem at 18% 0, oklch(45% 0.13 var(--hue) / 30%), transparent) }

/* A file can be dropped anywhere. */
.zone { min-height: 100dvh; padding: 1rem max(1.25rem, 50vw - 48rem) 0.6rem }
.zone:global(.dropping) { outline: 3px dashed var(--tint); outline-offset: -6px }

header { display: flex; align-items: center; gap: 0.5rem 1rem; margin-bottom: 0.9rem }
hgroup { flex: 1 }
h1 { font-size: 1.75rem; font-weight: 500; line-height: 1.15 }
h1 em { color: var(--tint) }
hgroup p { margin: 0.15rem 0 0; color: var(--muted-foreground) }

.modes {
  gap: 0;
  margin: 0;
  padding: 0.2rem;
  border: 1px solid var(--line);
  border-radius: 2rem;
  background: var(--well);
  box-shadow: none;
}

.modes :global([role="tab"]) {
  min-height: 2rem;
  margin: 0;
  padding: 0 1rem;
  border: 0;
  border-radius: 2rem;
  box-shadow: none;
}

.modes :global([aria-selected="true"]) { background: var(--tint-soft); color: var(--tint) }

.tools { display: flex; gap: 0.15rem }

.panels { display: grid; grid-template: auto 1fr / clamp(24rem, 27vw, 29rem) minmax(0, 1fr); gap: 0 1rem; margin: 0; padding: 0 }
.song, .scale { display: grid; grid-template-columns: minmax(0, 1fr); gap: 0.75rem; align-content: start }
.song:not(:last-child) { margin-bottom: 1rem }
.scale { grid-row: span 2; align-content: space-evenly }
.scale .hint { text-align: center }

.toolbar { display: flex; flex-wrap: wrap; align-items: center; gap: 0.5rem 0.9rem }
.title { flex: 1 1 9rem; min-width: 0 }

/* However tall the roll is, the ring and the scales keep to the window. */
@media (width >= 60rem) {
  .scale { position: sticky; top: 1rem; min-height: min-content; max-height: calc(100dvh - 7rem) }
}

/* In one column, the roll comes first and the ring straight after it, so both can be seen at once. */
@media (width < 60rem) {
  .zone { padding: 0.75rem 0.6rem }
  header { flex-wrap: wrap; justify-content: space-between; gap: 0.5rem; margin-bottom: 0.6rem }
  hgroup { flex-basis: 100% }
  h1 { font-size: 1.5rem }
  hgroup p { font-size: 0.8rem }
  .modes :global([role="tab"]) { padding: 0 0.7rem; font-size: 0.85rem }
  .tools { gap: 0 }
  .panels { display: flex; flex-direction: column; gap: 0.6rem }
  .song, .song:not(:last-child) { --usual-height: 11rem; order: -1; margin: 0 }
  .toolbar { justify-content: space-between; column-gap: 0.4rem }
  .title { flex-basis: calc(100% - 8rem) }
}
