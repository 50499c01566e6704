.sketch { --label-size: 18px; display: flex; flex-direction: column; gap: 0.6rem }

/* The graph paper shows through the floor here. */
.sketch :global(.carpet) { fill: light-dark(#f3c66da8, #ffe2aaed) }
.sketch :global(.sketchpad) { align-self: center; width: min(100% + 1.25rem, 30rem); margin-top: auto }

header { display: flex; align-items: center; justify-content: space-between }
.segmented { display: flex; width: 100% }
.segmented button { flex: 1 }
.segmented .small { padding-inline: 0.25rem }
p { margin: 0 }

.size, .danger { text-align: center }
.size b { font: 700 1.5rem var(--font-heading) }

.row { justify-content: center }

.picker { display: grid; grid-template-columns: repeat(3, 1fr); gap: 0.4rem; margin-top: auto }

.picker button {
  display: flex;
  align-items: center;
  gap: 0.35rem;
  padding: 0.45rem 0.4rem;
  border: 1px dashed var(--input);
  border-radius: var(--radius);
  color: var(--muted-foreground);
  font-size: 0.8rem;
  white-space: nowrap;
}

.picker svg { flex: none; width: 1.5rem; height: 1.6rem; opacity: 0.45 }

.picker [aria-pressed="true"] { border: 1px solid var(--room-deep); background: light-dark(#fbeed2, #d9c49a); color: #2b2a38 }
.picker [aria-pressed="true"] svg { opacity: 1 }
