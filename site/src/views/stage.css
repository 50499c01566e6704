.top { display: flex; flex-wrap: wrap; align-items: start; gap: 0.25rem 1rem; margin-top: 0.75rem }

.answer { flex: 1 1 20rem; min-height: 4.6rem }
.answer :global(h2), .steady::before { font-size: clamp(1.6rem, 3vw, 2.3rem); line-height: 1.15; margin-bottom: 0.35rem }

/* The Reshape paper mustn't move under a drag. So the answer above it takes no room of its own, and
   lies over a hidden one that's as long as any can be. */
.steady { position: relative }
.steady .words { position: absolute; inset: 0 }
.steady::before, .steady::after { display: block; visibility: hidden; white-space: pre-line; font-weight: 600 }
.steady::before { content: "How many do you think will fit?"; font-family: var(--font-heading) }
.steady::after {
  content: "Best so far — Nothing beat it in 888,888 tries, but the area alone doesn't rule out 8,888.\A You guessed 1,000,000, but 888,888 fewer went in.";
  padding-bottom: 1rem;
}

.plan { margin-block: 0.35rem 0.5rem; border-radius: var(--radius) }

/* The zoom buttons stand in a column, where they keep clear of the floor. */
.plan :global(:has(> [aria-label="Zoom in"])) { flex-direction: column; inset-inline-end: 0.25rem }

.controls { display: flex; flex-wrap: wrap; align-items: center; gap: 0.5rem; min-height: 2.25rem }

.top .segmented [aria-pressed="true"] { background: var(--ink); color: var(--paper) }

@media (width < 40rem) {
  .answer { min-height: 5.5rem }
  .top .segmented { display: flex; width: 100%; margin-block: 0.25rem 0.5rem }
  .top .segmented button { flex: 1 }
  .controls { justify-content: end }

  /* There's no room beside the floor on a phone, so the zoom buttons go under it. */
  .plan :global(.picture) { box-sizing: content-box; padding-bottom: 2.5rem }
  .plan :global(:has(> [aria-label="Zoom in"])) { flex-direction: row }
}
