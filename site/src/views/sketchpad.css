.sketchpad { display: block; width: 100%; border-radius: var(--radius); cursor: crosshair; touch-action: none; user-select: none }

.fine, .bold { fill: none; stroke: #5b8fc7; stroke-width: var(--line) }
.fine { opacity: 0.22 }
.bold { opacity: 0.4 }

.sketchpad:focus:not(:focus-visible) { outline: none }

.sketchpad { --pen: var(--ring) }
.sketchpad[data-tool="cut"] { --pen: var(--waste) }
.sketchpad[data-tool="arrange"] { cursor: grab }

.stroke, .cursor { fill: var(--pen); fill-opacity: 0.18; stroke: var(--pen); stroke-width: calc(2 * var(--line)) }
.cursor { opacity: 0 }
.sketchpad:focus-visible .cursor { opacity: 1 }

@media (hover: hover) {
  .sketchpad:hover .cursor { opacity: 1 }
}

.size-tag {
  fill: var(--ink);
  stroke: var(--paper);
  stroke-width: 0.35em;
  stroke-linejoin: round;
  paint-order: stroke;
  font-size: var(--label-size);
  font-weight: 700;
  text-anchor: middle;
  dominant-baseline: middle;
}

/* It keeps its room while it's hidden, so that the buttons below don't move from under a click. */
.keys { display: block; visibility: hidden; text-align: center }
.sketchpad:focus-visible + .keys { visibility: visible }
