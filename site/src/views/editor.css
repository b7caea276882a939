.editor { --usual-height: clamp(20rem, 100dvh - 24.5rem, 36rem) }

/* A smooth scroll would fall behind an arrow key that's held down. */
.editor :global(.scroller) { scroll-behavior: auto }

.paper { position: absolute; inset: 0; cursor: crosshair; user-select: none; outline-offset: -2px }

.written { cursor: grab; touch-action: none; transition: none; scroll-margin: 2rem }
.written::after { content: ""; position: absolute; inset: 0 0 0 auto; width: min(33%, 8px); cursor: ew-resize }
.written[aria-selected="true"] { background: #fff }

.pencil-mark {
  display: grid;
  place-items: center;
  border-radius: 0.3rem;
  background: var(--tint-soft);
  box-shadow: inset 0 0 0 1px var(--tint);
  color: var(--tint);
  font-size: 0.66rem;
  line-height: 1;
  pointer-events: none;
}
