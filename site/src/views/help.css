.help { width: min(40rem, 100vw - 2rem); max-width: none; background: var(--panel) }
h2 { font: 500 1.5rem var(--font-heading); outline: none }
.flat { color: var(--flat) }
p:not(.hint) { color: var(--foreground) }
.keys { display: grid; grid-template-columns: repeat(auto-fit, minmax(15rem, 1fr)); column-gap: 2rem }
