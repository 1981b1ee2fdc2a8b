h2, h3, p { margin: 0 }
.station { align-content: start }

/* A stopped machine's status takes up the room of the choices, so the buttons stay put. */
.above-buttons { display: flex; flex-direction: column; gap: 0.75rem; min-height: 10.25rem }

.now {
  flex: 1;
  display: flex;
  align-items: center;
  gap: 0.875rem;
  min-height: 5.75rem;
  padding: 0.75rem 1rem;
  border-radius: var(--radius);
  background: var(--kind-wash);
}

.now :global(svg) { flex: none; width: 1.75rem; height: 1.75rem; color: var(--kind-text) }
.now strong { font-size: 1.2rem; color: var(--kind-text) }

.ago { display: grid; grid-template-columns: repeat(5, minmax(0, 1fr)); width: 100%; height: 3.75rem }
.ago button { height: auto; padding: 0; color: var(--foreground); line-height: 1.2; white-space: normal }
.ago button[aria-pressed=true] { background: var(--foreground); color: var(--background) }

/* These are pressed in a hurry, often with gloves on, so they're large and never change places. */
.buttons { display: grid; grid-template-columns: repeat(3, minmax(0, 1fr)); gap: 0.5rem }

.buttons button {
  flex-direction: column;
  justify-content: start;
  gap: 0.25rem;
  height: auto;
  padding: 0.875rem 0.375rem;
  border: 2px solid var(--kind);
  background: var(--card);
  color: var(--kind-text);
  font-size: 1.05rem;
  font-weight: 600;
  white-space: normal;
}

.buttons button:enabled:hover { background: var(--kind-wash) }
.buttons :global(svg) { width: 1.5rem; height: 1.5rem }
.buttons small { color: inherit; font-size: 0.78rem; font-weight: 400; line-height: 1.25 }
.buttons .running { grid-column: 1 / -1; flex-direction: row; justify-content: center; gap: 0.5rem }
.buttons .running:disabled { border-color: var(--border); color: var(--muted-foreground) }

.buttons button[aria-pressed=true]:enabled, .buttons button.running:enabled {
  background: var(--kind);
  color: var(--kind-ink);
}

ul { margin-top: -0.75rem }
li { flex-wrap: nowrap }
li > :global(.badge) { flex: none; min-width: 6.25rem }
.when { font-variant-numeric: tabular-nums }
small { overflow-wrap: anywhere }
