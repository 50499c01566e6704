main { display: grid; grid-template-columns: clamp(20rem, 28vw, 27rem) minmax(0, 1fr); gap: 1rem; max-width: 96rem; margin-inline: auto; padding: 1rem clamp(0.6rem, 2vw, 1.5rem) 3rem }

header, hgroup { display: flex; flex-wrap: wrap; align-items: baseline; gap: 0.25rem 1rem }
header { grid-column: 1 / -1; align-items: center; justify-content: space-between }
h1 { font-size: 1.75rem; font-style: italic; letter-spacing: -0.01em }

@media (width < 62rem) {
  main { grid-template-columns: minmax(0, 1fr); max-width: 46rem }
}
