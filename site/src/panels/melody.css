select { width: auto; }

.roll { display: grid; grid-auto-flow: column; grid-auto-columns: 1fr; gap: 2px; }
.tuner { display: grid; gap: 2px; }

.cell {
  position: relative;
  display: block;
  height: 0.9375rem;
  min-height: 0;
  margin: 0;
  padding: 0;
}

.cell input {
  position: absolute;
  inset: -1px;
  z-index: 1;
  width: calc(100% + 2px);
  height: calc(100% + 2px);
  margin: 0;
  opacity: 0;
  cursor: pointer;
}

.cell span {
  display: grid;
  place-content: center;
  height: 100%;
  border-radius: 4px;
  background: color-mix(in oklab, var(--note), var(--well) 88%);
  color: transparent;
  font-size: 0.6875rem;
  font-weight: 700;
  line-height: 1;
}

.cell input:hover + span {
  background: color-mix(in oklab, var(--note), var(--well) 55%);
  color: var(--foreground);
}

.cell input:checked + span {
  background: var(--note);
  box-shadow: inset 0 0 0 1px #0004;
  color: var(--on-note);
}

.cell input:focus-visible + span { outline: 2px solid var(--primary); outline-offset: 1px; }

@media (pointer: coarse) {
  .cell { height: 1.5rem; }
}

.counters { display: grid; grid-template-columns: repeat(3, minmax(0, 1fr)); gap: 0.375rem; }

.counter {
  display: grid;
  grid-template-columns: auto 1fr auto;
  place-items: center;
  border-radius: 10px;
  background: var(--well);
}

.counter small {
  grid-column: 1 / -1;
  margin-block: 0.25rem -0.375rem;
  color: var(--muted-foreground);
}

.counter output { font-size: 1rem; font-weight: 700; }
