.add-place { width: min(40rem, 100vw - 1rem); max-width: none }

header { display: flex; align-items: center; justify-content: space-between }

.offers { display: grid; grid-template-columns: repeat(3, 1fr); gap: 0.5rem }
.offers button { display: grid; gap: 0.25rem; align-content: start; padding: 0.6rem; border-radius: var(--radius); background: var(--desk); text-align: center }
.offers button:hover { background: var(--selected) }
.offers svg { width: 100%; height: auto }

.outline { fill: none; stroke: var(--ink); stroke-width: calc(3 * var(--line)); stroke-linecap: square }

form { display: grid; grid-template-columns: 2fr 1fr 1fr auto; align-items: end; gap: 0.5rem; max-width: none }
form p { grid-column: 1 / -1 }
form button { align-self: end }
input { width: 100% }
