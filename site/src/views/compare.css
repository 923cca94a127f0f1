.groups { display: grid; grid-template-columns: minmax(0, 1fr); gap: 1rem }

/* The open questions take whatever columns the groups leave, or else a row of their own. */
@media (min-width: 58rem) {
  .groups { grid-template-columns: repeat(3, minmax(0, 1fr)) }
  aside { grid-column: 1 / -1; align-self: start }
  aside:nth-child(2) { grid-area: 1 / 2 / span 5 / -1 }
  aside:nth-child(3) { grid-area: 1 / 3 / span 5 / -1 }
}

.up-to, .if-you-wait { font-weight: 600 }
