.date-field { display: flex; flex-wrap: wrap; align-items: center; column-gap: 0.1rem }
label { display: flex; flex-wrap: wrap; align-items: center; gap: 0.25rem 0.5rem }
label span { font-size: 0.875rem; font-weight: 400; color: var(--muted-foreground) }
input { width: auto }
small { flex-basis: 100% }
