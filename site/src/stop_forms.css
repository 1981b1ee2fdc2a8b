:global(dialog):has(.reasons) { width: 34rem }
.reasons { display: flex; flex-flow: row wrap; gap: 0.5rem }

.reasons label {
  flex: 1 0 9.5rem;
  display: flex;
  align-items: center;
  gap: 0.5rem;
  padding: 0.75rem;
  border: 1px solid var(--border);
  border-radius: var(--radius);
  color: var(--kind-text);
  font-weight: 500;
}

.reasons label:has(:checked) { border-color: var(--kind); background: var(--kind-wash) }
.apart { margin-inline-end: auto }
