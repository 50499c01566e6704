.markings { fill: none; stroke: white; stroke-width: calc(3.5 * var(--line) / var(--stretch)); opacity: 0.85 }
