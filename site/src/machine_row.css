.machine {
  flex: 1;
  min-width: 0;
  display: grid;
  grid-template-columns: 9rem minmax(0, 1fr) auto;
  align-items: center;
  gap: 0.25rem 0.75rem;
  padding-block: 0.25rem;
}

strong { overflow-wrap: anywhere }
p { margin: 0 }
.buttons { display: flex }
.travel { min-width: 6.25rem; justify-content: start; font-variant-numeric: tabular-nums }

@media (width < 40rem) {
  .machine { grid-template-columns: minmax(0, 1fr) auto }
  .operators, p { grid-area: 2 / 1 / 3 / -1 }
}
