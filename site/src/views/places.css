header { display: flex; align-items: center; justify-content: end; gap: 0.5rem }
header :global([role="tablist"]) { flex: 1; min-width: 0; overflow-x: auto }

.empty { margin-block: 8rem }

section { --picture-height: max(22rem, 100dvh - 17rem) }

/* A picture shrinks with the window, so its labels have to grow to stay legible. */
section { --label-size: 17px }

@media (width < 40rem) {
  section { --label-size: 32px }
}
