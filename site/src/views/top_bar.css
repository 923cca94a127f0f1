nav {
  position: sticky;
  top: 0;
  z-index: 5;
  margin-bottom: 1.75rem;
  border-bottom: 1px solid var(--border);
  background: var(--paper);
}

.bar { display: flex; flex-wrap: wrap; align-items: center; justify-content: space-between; column-gap: 1rem }
.bar :global([role=tablist]) { gap: clamp(0.75rem, 3vw, 2rem); border: 0; box-shadow: none }
.bar :global([role=tab]) { height: 3.25rem; font-size: 1rem }

.ordinal {
  display: inline-grid;
  place-items: center;
  width: 1.5rem;
  height: 1.5rem;
  border-radius: 50%;
  font-size: 0.8rem;
  background: var(--accent);
}

:global([aria-selected=true]) .ordinal { background: var(--primary); color: var(--primary-foreground) }

.running-total { color: var(--muted-foreground) }
.running-total strong { font-size: 1.1rem; color: var(--primary-text) }

@media (max-width: 46rem) {
  .ordinal { display: none }
  .bar :global([role=tablist]) { width: 100%; justify-content: space-between }
  .bar :global([role=tab]) { height: 2.75rem; font-size: 0.9rem }
  .running-total { width: 100%; padding-block: 0.3rem; text-align: center }
}
