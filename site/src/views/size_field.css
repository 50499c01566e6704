input { width: 100% }

/* The note keeps its room while it's empty, so that the buttons don't move as a size is typed. */
small { display: block; min-height: 1lh; margin-top: 0.2rem; white-space: nowrap }

p { grid-column: 1 / -1 }
