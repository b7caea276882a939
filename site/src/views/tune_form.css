.form { display: grid; grid-template-columns: minmax(0, 1fr); gap: 0.8rem; align-content: start }
.form > * { margin: 0 }

.choices { display: grid; grid-template-columns: 5.2rem minmax(0, 1fr) 5.2rem; gap: 0.5rem }
.choices label { margin: 0 }
.choices select { width: 100%; min-width: 0 }

textarea { min-height: 4rem; max-height: 14rem; font: 0.85rem / 1.6 var(--font-mono, monospace) }

/* It's there even when it's empty, or a screen reader wouldn't hear it fill. */
.offer { display: grid; justify-items: start; gap: 0.4rem; overflow-wrap: anywhere }
.offer:empty { position: absolute }
.offer p { margin: 0; color: var(--tint); font-size: 0.85rem }
