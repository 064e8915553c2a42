.steps { padding: 0.5rem; border-radius: 10px; background: var(--well); outline: none; }
.steps .hint { margin: 0.375rem; }

/* The rows and their handles are extra/sortable's. It gives the gap the place of the step that's
   under the lifted one, so the places mustn't shift with the order, or the gap would jump about. */
.steps :global(.sortable) {
  display: grid;
  grid-template-columns: repeat(auto-fill, minmax(clamp(6.125rem, 31%, 6.75rem), 1fr));
  gap: 0.3125rem;
  min-height: 0;
}

.steps :global(.sortable-row) {
  gap: 0;
  padding: 0;
  border: 1px solid color-mix(in oklab, var(--move), transparent 55%);
  border-radius: 8px;
  background: color-mix(in oklab, var(--move), var(--sheet) 88%);
  color: var(--move);
  box-shadow: none;
}

.steps :global(.sortable-row):has([aria-current]) { background: var(--move); color: var(--sheet); }
.steps :global(.sortable-row):has(.idle) { border-style: dashed; }

.steps :global(.sortable-handle) {
  width: 1.25rem;
  min-width: 0;
  height: 1.875rem;
  min-height: 0;
  margin: 0;
  padding: 0.375rem 0.25rem;
  color: inherit;
  opacity: 0.45;
}

.step {
  display: flex;
  flex: 1;
  align-items: center;
  justify-content: space-between;
  min-width: 0;
  font-size: 0.8125rem;
  font-weight: 600;
  white-space: nowrap;
}

.idle .name { text-decoration: line-through; opacity: 0.7; }

.remove {
  display: grid;
  flex: 0 1 1.5rem;
  place-content: center;
  min-width: 0;
  height: 1.875rem;
  color: inherit;
  opacity: 0.55;
}

.remove:hover, .remove:focus-visible { opacity: 1; }

.adders { display: flex; flex-wrap: wrap; gap: 0.375rem; align-items: center; }

.adder {
  flex: 1 0 auto;
  padding-inline: 0.5rem;
  border: 0;
  background: var(--move);
  color: var(--sheet);
  box-shadow: 0 2px 0 color-mix(in oklab, var(--move), black 35%);
}

.adder:hover:enabled { filter: brightness(1.12); }
.adder:active:enabled { translate: 0 2px; box-shadow: none; }
.adder:disabled { opacity: 0.45; }

.outcome { display: flex; flex-wrap: wrap; gap: 0.25rem 0.625rem; align-items: center; margin: 0; }
.verdict:not(.warning) { color: var(--muted-foreground); }

@media (width < 36rem) {
  .adders > span { display: none; }
  .adder { flex-basis: 30%; }
}
