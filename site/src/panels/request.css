.pans { display: grid; grid-template-columns: repeat(10, minmax(0, 1fr)); gap: 3px; }

.pans > * {
  width: 100%;
  height: auto;
  min-height: 0;
  aspect-ratio: 1;
  padding: 0;
  font-size: 0.8125rem;
  font-weight: 700;
}

.pans button {
  box-shadow: inset 0 0 0 1px #0003, 0 2px 0 #0004;
  transition: scale 0.12s, opacity 0.12s;
}

.pans button:hover { scale: 1.08; }
.pans button[aria-pressed="true"] { opacity: 0.4; scale: 0.8; }

.wanted {
  margin-inline: -0.375rem;
  padding: 0.375rem;
  border-radius: 2rem;
  background: var(--well);
}

.blank {
  border: 1.5px dashed color-mix(in oklab, var(--muted-foreground), transparent 50%);
  border-radius: 50%;
}

.lengths { margin-top: -0.375rem; }

/* Ten of these have to fit across a phone, so the arrow goes under the number. */
.lengths select {
  min-width: 0;
  height: 2.5rem;
  aspect-ratio: auto;
  padding-bottom: 0.625rem;
  background-image: conic-gradient(from -45deg at bottom, currentColor 90deg, transparent 0);
  background-position: center bottom 0.3125rem;
  background-size: 8px 4px;
  font-size: 1rem;
  text-align: center;
  text-align-last: center;
}

.keep-time { display: flex; gap: 0.75rem; align-items: center; }
.keep-time label { flex: none; }

.orders { display: flex; gap: 0.25rem; align-items: center; }
.orders .small { flex: 1 1 auto; padding-inline: 0.375rem; }

.reply { display: grid; gap: 0.5rem; }
.reply p { margin: 0; }
