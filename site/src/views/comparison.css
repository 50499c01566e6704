section { grid-column: 1 / -1 }
h2 { margin-bottom: 0.6rem }
b { display: inline-block; min-width: 2.75rem }

.bar { display: inline-flex; justify-content: end; width: clamp(4rem, 14vw, 12rem); height: 0.7rem; margin-left: 0.6rem; overflow: hidden; border-radius: 3px; background: var(--room-deep) }
.bar span { background: var(--waste) }
