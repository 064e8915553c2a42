.transport { display: flex; flex-wrap: wrap; gap: 0.375rem 0.75rem; align-items: center; padding: 0.5rem 0.75rem; }
.play { min-width: 6rem; }
.steppers { display: flex; }
.tempo { display: flex; gap: 0.5rem; align-items: center; margin-inline-start: auto; }
.tempo input { width: 6.5rem; }
.narration { flex: 1 1 12rem; margin: 0; color: var(--muted-foreground); }
