.rules { margin-bottom: 1rem }
.rules p { display: grid; align-content: start; justify-items: start; gap: 0.5rem; margin: 0 }
