.peg-ring {
  container-type: inline-size;
  position: relative;
  width: min(100%, 27rem);
  aspect-ratio: 1;
  margin-inline: auto;
  user-select: none;
}

svg { display: block; width: 100%; overflow: visible }

.track { fill: none; stroke: #ffffff0d; stroke-width: 7 }
.inner-track { fill: var(--well); stroke: var(--line); stroke-width: 0.5 }
.shape { fill: var(--tint); fill-opacity: 0.08; stroke: var(--tint); stroke-opacity: 0.25; stroke-width: 0.6 }
.hole { fill: var(--well); stroke: #ffffff24; stroke-width: 0.6 }

.peg {
  fill: var(--tint);
  filter: drop-shadow(0 1.5px 2px #000a);
  transition: rotate 200ms ease-out, fill 250ms;
}

.peg.home { fill: #f4f0fb }
.held .peg { transition: none }

.link { fill: none; stroke: var(--tint); stroke-width: 1.2; stroke-linecap: round }
.link.shared { stroke: var(--flat); stroke-width: 0.9; stroke-dasharray: 0.5 2.2 }

.ghost-peg circle { fill: var(--panel); stroke: var(--ghost); stroke-width: 0.6; stroke-dasharray: 1.7 1.2 }
.ghost-peg text { fill: var(--ghost); font-size: 6px; text-anchor: middle; dominant-baseline: central }
.ghost-peg.shared circle { stroke: var(--flat) }
.ghost-peg.shared text { fill: var(--flat) }

.caption {
  position: absolute;
  inset: 29%;
  display: grid;
  place-content: center;
  gap: 0.15rem;
  text-align: center;
  line-height: 1.15;
}

.caption strong { color: var(--tint); font: 500 6.4cqw / 1.05 var(--font-heading) }
.caption em { font: italic 4cqw / 1.15 var(--font-heading) }
.caption small { color: var(--muted-foreground); font-size: 3.3cqw }

.socket {
  position: absolute;
  translate: -50% -50%;
  display: grid;
  place-content: center;
  gap: 0;
  width: 14%;
  height: 14%;
  border-radius: 50%;
  background: none;
  color: var(--muted-foreground);
  text-align: center;
  line-height: 1.05;
  opacity: 1;
  transition: box-shadow 300ms;
}

.socket b { font-size: 3.6cqw; font-weight: 400 }
.socket small { color: inherit; font-size: 2.8cqw }
.socket:hover { box-shadow: 0 0 0 2px #ffffff40 }
.socket.sounding { box-shadow: 0 0 0 3px #fff, 0 0 22px 6px var(--tint); transition: none }
.socket[aria-pressed="true"] { color: var(--tint-ink); cursor: grab; touch-action: none }
.socket[aria-pressed="true"] b { font-size: 4.4cqw; font-weight: 700 }
.socket[aria-disabled="true"] { cursor: default }
.held .socket { cursor: grabbing; box-shadow: none }
