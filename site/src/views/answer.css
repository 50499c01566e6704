.reason, .news { color: var(--muted-foreground) }
.badge { margin-inline-end: 0.25rem }
.remark { margin-top: 0.3rem; color: var(--primary-text); font-weight: 600 }
