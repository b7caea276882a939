@import "stet/look";

@palette { color: #b9a5e8; buttons: ink }

:root {
  --font-heading: "Iowan Old Style", "Palatino Linotype", Palatino, Georgia, "Liberation Serif", serif;
  --popover: light-dark(#fff, #221e2f);
  --secondary: light-dark(#eee, #2a2638);
  --night: #100e17;
  --panel: #1a1724;
  --well: #131119;
  --line: #ffffff17;
  --ghost: #aeb4cc;
  --flat: #5ee6d0;
}

body { background: var(--night) }

/* Whatever has this class takes the color of a scale, from the --hue that's set on it. */
.tinted {
  --tint: oklch(80% 0.135 var(--hue));
  --tint-soft: oklch(80% 0.135 var(--hue) / 15%);
  --tint-ink: oklch(22% 0.05 var(--hue));
}

.panel {
  min-width: 0;
  padding: 1rem;
  border: 1px solid var(--line);
  border-radius: 1rem;
  background: var(--panel);
}

.toggle[aria-pressed="true"] { border-color: var(--tint); background: var(--tint-soft); color: var(--tint) }

@media (width < 60rem) {
  .panel { padding: 0.7rem }
  .tool-row > span { flex-basis: 100% }
}

/* A quiet line that says how to use what it's beside. */
.hint { margin: 0; color: var(--muted-foreground); font-size: 0.8rem }

.tool-row { display: flex; flex-wrap: wrap; align-items: center; gap: 0.4rem 0.6rem }
.tool-row > span { min-width: 6.5rem; font-size: 0.85rem }

.note {
  display: grid;
  place-items: center;
  border-radius: 0.3rem;
  background: #e6e1f0;
  box-shadow: 0 0 0 1px var(--well);
  color: var(--tint-ink);
  font-size: 0.66rem;
  font-weight: 700;
  line-height: 1;
  transition: top 250ms;
}

.note.moved { background: var(--tint) }

/* The shortest notes have no room for a name. Clipping hundreds of them would be slow. */
.note.short { display: block; font-size: 0 }

@media (prefers-reduced-motion: reduce) {
  * { transition: none !important; animation: none !important; scroll-behavior: auto !important }
}
