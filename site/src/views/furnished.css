.carpet { fill: var(--room) }
.room-walls { fill: none; stroke: var(--room-wall); stroke-width: 0.2; stroke-linecap: square }
