.sketch { --label-size: 18px; display: flex; flex-direction: column; gap: 0.6rem }

/* The graph paper shows through the floor here. */
.sketch :global(.carpet) { fill: #f3c66d; fill-opacity: 0.66 }

header { display: flex; align-items: center; justify-content: space-between }
.segmented { display: flex; width: 100% }
.segmented button { flex: 1 }
p { margin: 0 }

.size { text-align: center }
.size b { font: 700 1.5rem var(--font-heading) }
