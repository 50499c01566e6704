.places { display: flex; align-items: center; gap: 0.75rem }
.places :global([role="tablist"]) { flex: 1; min-width: 0; overflow-x: auto }

.answer { min-height: 4.6rem; margin-top: 0.75rem }
.answer :global(h2) { font-size: clamp(1.6rem, 3vw, 2.3rem); line-height: 1.15; margin-bottom: 0.35rem }

.controls { display: flex; flex-wrap: wrap; align-items: center; gap: 0.5rem; min-height: 2.25rem }

/* A picture shrinks with the window, so its labels have to grow to stay legible. */
section { --label-size: 17px }

@media (width < 40rem) {
  section { --label-size: 32px }
}
