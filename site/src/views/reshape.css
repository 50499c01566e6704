.reshape :global(.sketchpad) { max-height: var(--picture-height) }

/* The graph paper shows through the floor here. */
.reshape :global(.surface) { opacity: 0.7 }
