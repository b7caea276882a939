.play {
  width: 6.5rem;
  min-height: 2.6rem;
  border: 0;
  border-radius: 2rem;
  background: var(--tint);
  color: var(--tint-ink);
  font-size: 1rem;
  font-weight: 700;
}

.play:hover { filter: brightness(1.1) }
.play :global(svg) { fill: currentColor }

.tempo { display: flex; align-items: center; gap: 0.5rem; color: var(--muted-foreground); font-weight: 400 }
.tempo input { width: clamp(4rem, 20vw, 6rem) }
.tempo output { width: 3ch; font-variant-numeric: tabular-nums }
