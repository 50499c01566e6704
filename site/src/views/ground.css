.picture { display: block; width: 100%; max-height: var(--picture-height) }

.surface[data-surface="tile"] { fill: light-dark(#dfe3e6, #59606b) }
.surface[data-surface="wood"] { fill: #b98552 }
.surface[data-surface="clay"] { fill: #c2764d }
.surface[data-surface="water"] { fill: #55aed6 }
.surface[data-surface="ice"] { fill: #bfdcee }
.surface[data-surface="grass"] { fill: #5a9f5c }

.walls { fill: none; stroke: var(--ink); stroke-width: min(0.45px, 5 * var(--line)); stroke-linecap: square }

.dimension path { fill: none; stroke: var(--muted-foreground) }
.dimension text { fill: var(--ink); font-size: var(--label-size); text-anchor: middle }
