.transport {
  display: flex;
  flex-wrap: wrap;
  gap: 0.375rem 0.75rem;
  align-items: center;
  padding: 0.5rem 0.75rem;
}

.play { min-width: 6rem; }
.steppers { display: flex; }
.tempo { display: flex; gap: 0.5rem; align-items: center; margin-inline-start: auto; }
.tempo :global(input) { width: 6.5rem; }
.tempo b { flex: none; width: 3ch; font-weight: 500; }

/* Two lines have to fit in a button's height, or the page would jump as the words change. */
.narration { flex: 1 1 12rem; margin: 0; color: var(--muted-foreground); line-height: 1rem; }

@media (width < 36rem) {
  .transport { gap: 0 0.25rem; padding: 0.375rem 0.5rem 0.25rem; }
  .play { min-width: 5.25rem; padding-inline: 0.5rem; }
  .steppers > :global(:first-child), .tempo span { display: none; }
  .tempo { flex: 1 1 0; }
  .tempo :global(input) { width: 100%; min-width: 0; }

  .narration {
    order: 1;
    flex-basis: 100%;
    overflow: hidden;
    font-size: 0.8125rem;
    text-overflow: ellipsis;
    white-space: nowrap;
  }
}
