.flow-strip { display: flex; gap: 1.25rem; margin: 0; padding: 0; list-style: none; overflow-x: auto }

li {
  position: relative;
  flex: 1 0 7.5rem;
  display: grid;
  align-content: start;
  gap: 0.125rem;
  min-height: 5.25rem;
  padding: 0.625rem 0.75rem;
  border: 1px solid var(--border);
  border-radius: var(--radius);
  background: var(--card);
}

/* The arrow between two machines shows which way the bottles go. */
li + li::before {
  content: "";
  position: absolute;
  top: calc(50% - 0.25rem);
  left: -1.05rem;
  width: 0.5rem;
  height: 0.5rem;
  border: solid var(--muted-foreground);
  border-width: 2px 2px 0 0;
  rotate: 45deg;
}

li.is-stopped { border-color: var(--kind); background: var(--kind-wash) }
strong { overflow-wrap: anywhere }
span { display: flex; align-items: center; gap: 0.375rem; color: var(--kind-text); font-weight: 500 }
small { color: var(--muted-foreground) }

@media (width < 40rem) {
  .flow-strip { flex-direction: column; gap: 0.25rem }
  li { flex: none; grid-template-columns: 1fr auto; min-height: 0; padding-block: 0.375rem }
  li + li::before, small:empty { display: none }
  small { grid-column: 1 / -1; justify-self: end }
}
