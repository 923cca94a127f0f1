.program { font: inherit; text-align: start; white-space: normal; text-decoration: underline dotted var(--input); text-underline-offset: 0.25em; cursor: pointer }
.program:hover { color: var(--primary-text); text-decoration-style: solid }

.terms { display: grid; gap: 1.25rem }
.heading, .condition { display: flex; align-items: start; justify-content: space-between; gap: 1rem }
.condition { padding-block: 0.2rem }
.condition .badge { flex: none }
h3 { margin-bottom: 0.2rem; font-size: 0.95rem }
label { margin-top: 0.75rem }
.way-back { margin: 0.5rem 0 0; padding: 0.6rem 0.8rem; border-radius: 0.8rem; background: var(--possible-wash) }
