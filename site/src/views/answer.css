.reason, .news { color: var(--muted-foreground) }
.badge { margin-inline-end: 0.25rem }
