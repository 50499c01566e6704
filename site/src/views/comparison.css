section { grid-column: 1 / -1 }
h2 { margin-bottom: 0.6rem }
b { display: inline-block; min-width: 2.75rem }

.bar { display: inline-flex; justify-content: end; width: clamp(4rem, 14vw, 12rem); height: 0.7rem; margin-left: 0.6rem; overflow: hidden; border-radius: 3px; background: var(--room-deep) }
.bar span { background: var(--waste) }

/* A row is as tall with its figures as without, or a page that's scrolled to its end would move. */
section :global(td:has(.badge)) { white-space: nowrap }
section :global(.badge) { margin-block: -0.25rem }

/* Nor does a name wrap differently, or a scroll bar come and go, as the figures beside it widen. */
@media (width > 48rem) {
  .link { width: max-content; max-width: 20vw; overflow-wrap: anywhere }
}

@media (48rem < width < 62rem) {
  .link { max-width: 6rem }
  .bar { width: 3rem }
  section :global(:is(th, td)) { padding-inline-start: 0 }
}
