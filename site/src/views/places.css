header { display: flex; align-items: start; justify-content: end; gap: 0.5rem }
header :global([role="tablist"]) { flex: 1; flex-wrap: wrap; row-gap: 0; min-width: 0 }

.empty { margin-block: 8rem }

section { --picture-height: max(22rem, 100dvh - 17rem) }

/* A picture shrinks with the window, so its labels have to grow to stay legible. */
section { --label-size: 17px }

@media (width < 40rem) {
  section { --label-size: 30px }
}

@media (width < 40rem) {
  header { flex-wrap: wrap; justify-content: space-between }
  header :global([role="tablist"]) { flex-basis: 100%; order: 1 }
}
