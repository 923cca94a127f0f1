li { display: grid; gap: 0.15rem; margin: 0; break-inside: avoid }
li + li { padding-top: 0.9rem; border-top: 1px solid var(--border) }
label { display: grid; grid-template-columns: 1.75rem auto; align-items: center; gap: 0; opacity: 1 }
.step { font-size: 1rem; font-weight: 600; color: var(--foreground) }
.done .step { color: var(--muted-foreground); text-decoration: line-through }
small { margin-inline-start: 1.75rem; color: var(--muted-foreground) }
.out-of-order, .not-counted, .redo { color: var(--destructive) }
.date { margin: 0.25rem 0 0 1.75rem }
.approved { font-weight: 600; color: var(--foreground) }
.enter-amounts { justify-self: start; margin-inline-start: 1.75rem; font-size: 0.875rem }
