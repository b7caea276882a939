.scales { display: grid; grid-template-columns: repeat(auto-fill, minmax(6.6rem, 1fr)); gap: 0.2rem }

.choice {
  --small-ring-size: 1.4rem;
  display: flex;
  align-items: center;
  justify-content: start;
  gap: 0.4rem;
  min-height: 2.2rem;
  padding: 0.1rem 0.4rem;
  border-radius: 0.5rem;
  font-size: 0.8rem;
  line-height: 1.1;
}

.choice:hover { background: #ffffff0f }
.choice[aria-pressed="true"] { background: var(--tint-soft); box-shadow: inset 0 0 0 1px var(--tint) }

.small-ring { flex: none; width: var(--small-ring-size); height: var(--small-ring-size); fill: var(--tint) }
.small-ring .rim { fill: none; stroke: #ffffff26; stroke-width: 0.7 }
.small-ring polygon { fill-opacity: 0.25 }
.dice { width: var(--small-ring-size); height: 1.2rem; color: var(--muted-foreground) }
