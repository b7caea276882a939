.written-chord {
  position: absolute;
  inset-block: 0.5rem;
  padding-left: 0.35rem;
  border-right: 2px solid var(--well);
  border-radius: 0.4rem;
  background: var(--tint-soft);
  color: var(--tint);
  font-size: 0.8rem;
  line-height: 2rem;
  overflow: hidden;
  white-space: nowrap;
}

.beats { position: absolute; inset: 0; display: flex }

.beats input {
  appearance: none;
  flex: 1 1 0;
  width: 0;
  height: 100%;
  margin: 0;
  border: 0;
  border-radius: 0.3rem;
  background: none;
  box-shadow: none;
  cursor: pointer;
  outline-offset: -2px;
}

.beats input::before, .beats input::after { content: none }
.beats input:hover { background: #ffffff14 }
.beats input:checked { box-shadow: inset 0 0 0 2px #fff }

.triad { min-width: 2.4rem }
.tool-row { column-gap: 0.3rem }
.tool-row > span { margin-right: 0.3rem }
.other { display: flex; align-items: center; gap: 0.3rem }
.other select { width: auto; min-height: 1.75rem; padding-block: 0; font-size: 0.8rem }
