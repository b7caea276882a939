.roll {
  --ruler-height: 1.5rem;
  --field-height: max(var(--usual-height, clamp(15rem, 100dvh - 34.25rem, 30rem)), var(--room) * 0.8rem);
  display: grid;
  grid-template-columns: 2.5rem minmax(0, 1fr);
  border-radius: 0.75rem;
  background: var(--well);
  overflow: hidden;
}

.axis {
  position: relative;
  height: var(--field-height);
  margin-top: var(--ruler-height);
  color: var(--muted-foreground);
  font-size: 0.68rem;
}

.axis span { position: absolute; right: 0.4rem; translate: 0 -50%; line-height: 1 }
.axis .home { color: var(--tint); font-weight: 700 }

.scroller { overflow-x: auto; scrollbar-width: thin; scroll-behavior: smooth }

.sheet {
  position: relative;
  overflow: hidden;
  background: linear-gradient(to right, #ffffff24 1px, transparent 0) 0 0 / calc(100% / var(--bars)) 100%;
}

.ruler { display: flex; height: var(--ruler-height) }

.ruler > * {
  flex: 1 1 0;
  justify-content: start;
  min-width: 0;
  min-height: 0;
  border-radius: 0;
  padding-left: 0.4rem;
  color: var(--muted-foreground);
  font-size: 0.7rem;
  line-height: var(--ruler-height);
}

.ruler > :enabled:hover { background: #ffffff14 }

.field {
  position: relative;
  height: var(--field-height);
  background: linear-gradient(to right, #ffffff09 1px, transparent 0) 0 0 / calc(100% / var(--beats)) 100%;
}

/* On a layer of their own, the notes aren't laid out and painted again whenever the playhead moves. */
.notes { position: absolute; inset: 0; contain: layout size; will-change: transform }

.stripe, .note-box { position: absolute; height: calc(100% / var(--rows)) }
.stripe { inset-inline: 0; border-block: 1px solid transparent; background: #ffffff0a padding-box }
.stripe.home { background: var(--tint-soft) padding-box }
.glow { border-radius: 0.3rem; box-shadow: 0 0 0 2px #fff, 0 0 16px 4px var(--tint); pointer-events: none }

.chord-lane { position: relative; height: 3rem; border-top: 1px solid var(--line) }

.playhead { position: absolute; inset-block: 0; border-left: 2px solid #ffffff70; pointer-events: none }
.playhead.moving { border-color: #fff; animation: glide linear forwards }

@keyframes glide { to { translate: 100% } }
