.gallery {
  display: grid;
  grid-template-columns: repeat(auto-fill, minmax(9.5rem, 1fr));
  grid-auto-rows: max-content;
  gap: 0.375rem;
  max-height: 34rem;
  overflow-y: auto;
}

.variation {
  display: grid;
  grid-template-columns: 100%;
  gap: 0.25rem;
  align-content: start;
  height: auto;
  padding: 0.375rem;
  border: 2px solid var(--line);
  border-radius: 10px;
  outline-offset: -2px;
}

.variation:hover { background: var(--well); }
.variation[aria-pressed="true"] { border-color: var(--primary); }
svg { width: 100%; height: auto; }
polyline { fill: none; stroke: var(--muted-foreground); stroke-width: 1; opacity: 0.6; }
circle { fill: var(--note); stroke: #0006; stroke-width: 0.8; }
