.outlines { position: absolute; inset: 0; width: 100%; height: 100%; pointer-events: none }
.outlines polyline { fill: none; stroke-linejoin: round; vector-effect: non-scaling-stroke }
.outlines .before { stroke: var(--ghost); stroke-dasharray: 2 4; opacity: 0.4 }
.outlines .after { stroke: var(--tint); stroke-width: 1.5; opacity: 0.45 }

.no-melody { position: absolute; inset: 0; display: grid; place-content: center; justify-items: center; gap: 0.5rem }

.ghost-note {
  border: 1px dashed var(--ghost);
  border-radius: 0.3rem;
  background: #aeb4cc1a;
  opacity: 0.75;
}

.played { position: absolute; inset: 0; cursor: pointer; user-select: none; outline-offset: -2px; -webkit-tap-highlight-color: transparent }
.played .note { scroll-margin: 2rem }
.note[aria-selected="true"] { z-index: 1; outline: 2px solid #fff; outline-offset: 1px }
.note.still { transition: none }

.note.nudged::after {
  content: "";
  position: absolute;
  inset: -0.2rem auto auto -0.2rem;
  width: 0.45rem;
  height: 0.45rem;
  rotate: 45deg;
  background: #fff;
  box-shadow: 0 0 0 1.5px var(--well);
}

/* While the original is playing, the ghosts and the refitted notes change places. */
.note.moved.muffled { opacity: 0.25 }
.ghost-note.heard { border-style: solid; background: var(--ghost); opacity: 1 }

.flat-mark { pointer-events: none }

.flat-mark::before {
  content: "";
  position: absolute;
  inset: -0.45rem 2px calc(100% + 2px);
  border: 2px solid var(--flat);
  border-bottom: 0;
  border-radius: 0.25rem 0.25rem 0 0;
}

.flat-mark span {
  position: absolute;
  bottom: calc(100% + 0.2rem);
  left: 50%;
  translate: -50%;
  display: grid;
  place-items: center;
  width: 1rem;
  height: 1rem;
  border-radius: 50%;
  background: var(--flat);
  color: var(--night);
  font-size: 0.7rem;
  pointer-events: auto;
}

.chord {
  position: absolute;
  inset-block: 0;
  display: grid;
  align-content: center;
  padding-left: 0.35rem;
  border-left: 1px solid var(--line);
  overflow: hidden;
  font-size: 0.8rem;
  line-height: 1.25;
  outline-offset: -2px;
}

.chord > * { overflow: hidden; text-overflow: ellipsis; white-space: nowrap }
.chord.brief { padding-left: 0.15rem; font-size: 0.68rem; line-height: 1.15 }
.chord.brief b.listed { max-height: 2.3em; white-space: normal; overflow-wrap: anywhere }

/* A list of notes may wrap, but a name shrinks instead. */
.chord.tight { container-type: inline-size }
.chord.tight b:not(.listed) { font-size: clamp(0.5rem, 33cqw, 1em); letter-spacing: -0.02em }
.chord .moved { color: var(--tint) }
.chord small { color: var(--muted-foreground); font-size: 0.68rem }

.legend {
  display: flex;
  flex-wrap: wrap;
  gap: 0.25rem 1.25rem;
  margin: 0;
  padding: 0;
  color: var(--muted-foreground);
  font-size: 0.8rem;
  list-style: none;
}

.legend li { display: flex; align-items: center; gap: 0.45rem; margin: 0 }
.legend i { width: 1.2rem; height: 0.7rem }
.chord-name { color: var(--foreground); font-weight: 600 }
.flat-swatch { border: 2px solid var(--flat); border-bottom: 0; border-radius: 0.25rem 0.25rem 0 0 }

@media (width < 30rem) {
  .legend { display: grid; grid-template-columns: 3fr 2fr }
}
