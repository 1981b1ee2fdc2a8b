.rules { margin-bottom: 1rem }
.rules p { display: grid; align-content: start; justify-items: start; gap: 0.5rem; margin: 0 }
.travel { display: grid; gap: 0.5rem; margin-bottom: 2rem }
.travel > * { margin: 0 }
