.rail {
  display: grid;
  grid-template-columns: repeat(8, minmax(0, 1fr));
  gap: 0.25rem;
  border-top: 4px solid #96592f;
}

.stub {
  display: grid;
  grid-template-rows: 1.25rem 0.875rem;
  gap: 0;
  place-items: center;
  padding: 0.125rem 0 0.25rem;
  border: 1px solid var(--line);
  border-top: 0;
  border-radius: 0 0 6px 6px;
  background: var(--well);
  font-weight: 700;
}

.stub:hover { background: var(--line); }

.stub[aria-pressed="true"] {
  border-color: var(--primary);
  background: var(--primary);
  color: var(--primary-foreground);
}

.stub :global(svg) { width: 0.875rem; height: 0.875rem; }
.starred :global(svg) { fill: #f5c52c; }

.order {
  display: grid;
  grid-template-columns: auto 1fr;
  gap: 0.375rem 0.5rem;
  align-items: center;
  position: relative;
}

.order > h3, .order > p { grid-column: 1 / -1; margin: 0; }
.order > h3 { font-size: 1.0625rem; }
.order > .par { position: absolute; top: 0.125rem; right: 0; }
.order > [role="status"] { font-weight: 600; }

.wrong {
  background: none;
  box-shadow: inset 0 0 0 1.5px var(--note);
  color: var(--muted-foreground);
}

.row > * { flex: 1; }
