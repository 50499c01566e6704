.type-size { width: min(26rem, 100vw - 1rem); max-width: none }

form { display: grid; grid-template-columns: 1fr 1fr; gap: 0.5rem }
form p, footer { grid-column: 1 / -1 }
