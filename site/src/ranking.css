.ranking { display: grid; grid-template-columns: auto fit-content(12rem) 1fr auto; gap: 0.75rem 1rem; margin: 0; padding: 0 }
li { grid-column: 1 / -1; display: grid; grid-template-columns: subgrid; align-items: center; row-gap: 0; margin: 0 }
small { display: block; color: var(--muted-foreground) }
strong { overflow-wrap: anywhere }
b { text-align: end; font-variant-numeric: tabular-nums; white-space: nowrap }

.position {
  display: grid;
  place-items: center;
  width: 1.75rem;
  height: 1.75rem;
  border-radius: 50%;
  background: var(--muted);
  font-weight: 600;
}

.meter { display: flex; height: 1.125rem; border-radius: 3px; overflow: hidden; background: var(--muted); print-color-adjust: exact }
.meter i { background: var(--kind) }
.meter .hatched { background: repeating-linear-gradient(135deg, var(--card) 0 2px, var(--muted-foreground) 2px 5px) }
.split { grid-column: 3 / -1; margin-top: -0.5rem; color: var(--muted-foreground); font-size: 0.75rem }
.rest { padding-top: 0.75rem; border-top: 1px solid var(--border) }
.verdict dd { overflow-wrap: anywhere }

@media (width < 40rem) {
  .split { grid-column-start: 2; margin-top: 0 }
}
