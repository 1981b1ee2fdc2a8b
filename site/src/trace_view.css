.findings { display: grid; grid-template-columns: minmax(0, 3fr) minmax(0, 2fr); align-items: start; gap: 2rem }

/* On a phone the chosen stop comes straight after the lanes. */
@media (width < 52rem) {
  .findings { grid-template-columns: minmax(0, 1fr) }
  .findings > :global(aside) { order: -1 }
}

.hint { border: 1px dashed var(--border); border-radius: var(--radius) }

@media print, (width < 52rem) {
  .hint { display: none }
}
