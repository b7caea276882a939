.verses { display: grid; gap: 0.6rem; align-content: start }

header { display: flex; flex-wrap: wrap; align-items: center; gap: 0.4rem 0.6rem }
header .hint { flex: 1 1 12rem }
h2 { margin: 0; font: 500 1.15rem var(--font-heading) }
.names { white-space: normal }

.cards { display: grid; grid-template-columns: repeat(auto-fill, minmax(10rem, 1fr)); gap: 0.5rem }

.cards > :global(li) {
  position: relative;
  gap: 0;
  padding: 0 0.5rem 0 0.1rem;
  border-radius: 0.6rem;
  background: var(--well);
  overflow: hidden;
}

.cards > :global(li:has(.shown)) { border-color: var(--tint); background: var(--tint-soft) }

.verse { --small-ring-size: 2.6rem; flex: 1; min-width: 0 }

.show {
  display: flex;
  align-items: center;
  justify-content: start;
  gap: 0.55rem;
  width: 100%;
  height: 4.5rem;
  padding: 0;
  background: none;
}

.show span { display: grid; min-width: 0; line-height: 1.2 }
.show b { font-size: 0.85rem }
.shown b { color: var(--tint) }
.show small { color: var(--muted-foreground); font-size: 0.72rem }
.show .flats { color: var(--flat) }

.remove {
  position: absolute;
  top: 0;
  right: 0;
  justify-content: center;
  width: 1.5rem;
  height: 1.5rem;
  min-height: 0;
  color: var(--muted-foreground);
}

.remove:hover { color: var(--foreground) }
.progress { position: absolute; bottom: 0; left: 0; height: 2px; background: var(--tint) }
