.reshape :global(.sketchpad) { max-height: var(--picture-height); margin-bottom: 0.25rem }

/* The graph paper shows through the floor here. */
.reshape :global(.surface) { opacity: 0.7 }
