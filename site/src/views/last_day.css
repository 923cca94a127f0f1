small { margin-inline-start: 1.75rem }
.timing { font-weight: 600; color: var(--foreground) }
.ask { color: var(--destructive) }
