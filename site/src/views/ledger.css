.ledger { display: flex; align-items: center; gap: clamp(0.35rem, 1.2vw, 0.9rem); margin: 0 auto 0 0 }
.sign { color: var(--muted-foreground); font-size: 1.25rem }

.term { display: grid; padding-left: 0.5rem; border-left: 0.4rem solid var(--ink); line-height: 1.3 }
.covered { border-color: var(--room-deep) }
.left-over { border-color: var(--waste) }

@media (width < 40rem) {
  .ledger { justify-content: space-between; width: 100%; gap: 0.2rem; font-size: 0.75rem }
  .term { padding-left: 0.3rem; border-left-width: 0.25rem }
  .term small { font-size: 0.65rem }
  .sign { font-size: 0.9rem }
}
