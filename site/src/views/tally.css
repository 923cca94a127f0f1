.pips { display: flex; gap: 3px; margin-bottom: 0.35rem }
.pip { flex: 1; height: 1.4rem; border-radius: 4px; background: var(--accent); transition: background 0.3s }
.eligible { background: var(--chart-1) }
.possible { background: var(--possible-stripes) }
