.help { width: min(42rem, 100vw - 1.5rem); max-width: none; }
h2 { outline: none; }

.moves {
  display: grid;
  grid-template-columns: auto 1fr;
  gap: 0.5rem 1rem;
  align-items: start;
  padding: 0.75rem;
  border-radius: 10px;
  background: var(--well);
}

dt { display: flex; gap: 0.375rem; align-items: center; color: var(--move); font-weight: 700; }
dd { margin: 0; }
.keys { display: block; columns: 15rem; column-gap: 2rem; }
.keys > :global(*) { break-inside: avoid; }
