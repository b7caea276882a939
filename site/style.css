@import "stet/look";

@palette { color: #b9a5e8; buttons: ink }

:root {
  --font-heading: "Iowan Old Style", "Palatino Linotype", Palatino, Georgia, "Liberation Serif", serif;
  --night: #100e17;
  --panel: #1a1724;
  --well: #131119;
  --line: #ffffff17;
  --ghost: #aeb4cc;
  --flat: #5ee6d0;
}

body { background: var(--night) }

/* A number, so that one scale's color can fade into the next. */
@property --hue { syntax: "<number>"; inherits: true; initial-value: 80 }

/* Whatever has this class takes the color of a scale, from the --hue that's set on it. */
.tinted {
  --tint: oklch(80% 0.135 var(--hue));
  --tint-soft: oklch(80% 0.135 var(--hue) / 15%);
  --tint-ink: oklch(22% 0.05 var(--hue));
}

.panel {
  min-width: 0;
  padding: 1rem;
  border: 1px solid var(--line);
  border-radius: 1rem;
  background: var(--panel);
}

.toggle[aria-pressed="true"] { border-color: var(--tint); background: var(--tint-soft); color: var(--tint) }

/* A quiet line that says how to use what it's beside. */
.hint { margin: 0; color: var(--muted-foreground); font-size: 0.8rem }

@media (prefers-reduced-motion: reduce) {
  * { transition: none !important; animation: none !important; scroll-behavior: auto !important }
}
