/* The cards share their rows, so that like figures line up. */
article { grid-row: span 5; grid-template-rows: subgrid }
article.chosen { border-color: var(--primary); box-shadow: 0 0 0 1px var(--primary), 0 8px 24px -12px #17694f66 }

.part { display: grid; align-content: start; gap: 0.6rem; padding-top: 0.9rem; border-top: 1px solid var(--border) }

ul { display: grid; gap: 0.3rem; margin: 0; padding: 0; list-style: none }
li { display: flex; justify-content: space-between; gap: 1rem; margin: 0 }
b { font-weight: 600; font-variant-numeric: tabular-nums; white-space: nowrap }
footer button { width: 100% }

.hoped { margin-inline: -0.5rem; padding: 0.5rem; border-radius: 0.6rem; background: var(--possible-wash) }

.cost-bar { display: flex; height: 1rem; margin-bottom: 0.7rem; overflow: hidden; border-radius: 0.5rem }
.cost-bar span { transition: flex-grow 0.3s }

i { display: inline-block; width: 0.7rem; height: 0.7rem; margin-inline-end: 0.5rem; border-radius: 3px }

.discount { background: light-dark(#12405a, #5aa7d4) }
.check { background: light-dark(#1f8a66, #2f9e78) }
.tax_credit { background: #9ad3a0 }
.yours { background: light-dark(#dfdacf, #4a4a45) }
