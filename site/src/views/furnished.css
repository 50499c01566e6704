.carpet { fill: var(--room) }
.room-walls { fill: none; stroke: var(--room-wall); stroke-linecap: square }
