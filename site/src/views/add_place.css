.add-place { width: min(40rem, 100vw - 1rem); max-width: none }

header { display: flex; align-items: center; justify-content: space-between }

.place-cards { display: grid; grid-template-columns: repeat(3, 1fr); gap: 0.5rem }
.place-cards button { display: grid; gap: 0.25rem; align-content: start; padding: 0.6rem; border-radius: var(--radius); background: var(--desk); text-align: center }
.place-cards button:hover { background: var(--selected) }
.place-cards svg { width: 100%; height: auto }

.outline { fill: none; stroke: var(--ink); stroke-width: calc(3 * var(--line)); stroke-linecap: square }

form { display: grid; grid-template-columns: minmax(0, 1fr) 8rem 8rem auto; align-items: start; gap: 0.5rem; max-width: none }
form p { grid-column: 1 / -1 }
input { width: 100% }

/* It lines up with the fields, above the line that's kept for their notes. */
form button { align-self: end; margin-bottom: 1.4rem }

@media (width < 36rem) {
  form { grid-template-columns: 1fr 1fr }
  form label, form button { grid-column: 1 / -1; margin-bottom: 0 }
}
