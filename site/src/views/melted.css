.pool { fill: var(--room) }
.pool .shaded { fill: var(--room-deep) }
.spare { fill: var(--waste) }
.spare .shaded { fill: var(--waste-pale) }

.grout { fill: none; stroke: var(--paper); stroke-width: min(0.12px, 3 * var(--line)) }

.caption { font: 700 calc(1.3 * var(--label-size)) var(--font-heading) }
.caption rect { fill: var(--paper); stroke: var(--ink); stroke-width: 1.5 }
.caption text { fill: var(--ink); text-anchor: middle; dominant-baseline: central }

@media (prefers-reduced-motion: reduce) {
  .pouring { display: none }
}

@media (prefers-reduced-motion: no-preference) {
  .dissolving { animation: fade 0.7s reverse both }
  .grain { animation: pour 0.8s cubic-bezier(0.5, 0, 0.4, 1) backwards }
  .settled { animation: fade 0.5s 2.2s backwards }
}

@keyframes pour {
  from { transform: translate(var(--from)) }
}

@keyframes fade {
  from { opacity: 0 }
}
