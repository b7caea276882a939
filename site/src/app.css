.page {
  min-height: 100dvh;
  padding: 1rem max(1.25rem, 50vw - 46rem) 1.25rem;
  background: radial-gradient(60rem 32rem at 18% 0, oklch(45% 0.13 var(--hue) / 30%), transparent);
  transition: --hue 500ms;
}

header { display: flex; align-items: center; gap: 0.5rem 1rem; margin-bottom: 0.9rem }
hgroup { flex: 1 }
h1 { font-size: 1.75rem; font-weight: 500; line-height: 1.15 }
h1 em { color: var(--tint) }
hgroup p { margin: 0.15rem 0 0; color: var(--muted-foreground) }

.tools { display: flex; gap: 0.15rem }

.panels { margin: 0; padding: 0; display: grid; grid-template-columns: 24rem minmax(0, 1fr); grid-template-rows: auto 1fr; gap: 1rem }
.scale { grid-row: span 2 }
.toolbar { display: flex; flex-wrap: wrap; align-items: center; gap: 0.5rem 0.9rem }
.title { flex: 1 1 9rem; min-width: 0 }
.scale .hint { text-align: center }
.song, .scale { display: grid; grid-template-columns: minmax(0, 1fr); gap: 0.75rem; align-content: start }
