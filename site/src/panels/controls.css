.controls { display: flex; grid-row: span 2; flex-direction: column; justify-content: space-between; gap: 8px; max-width: none; padding-block: 12px }
.dial { display: grid; grid-template-columns: 3.2rem 1fr 3.2rem; align-items: center; gap: 2px 6px }
.dial label { grid-area: 1 / 1 / 2 / 3; font-weight: 600 }
.reading { grid-area: 1 / 2 / 2 / 4; justify-self: end; color: var(--primary-text); font-weight: 700; font-variant-numeric: tabular-nums }
.dial small { color: var(--muted-foreground); font-size: 0.75rem }
.dial small:last-child { text-align: end }
.dial :global(input) { width: 100%; min-width: 0 }

/* It keeps its room while it's empty, so that the buttons don't move under a finger. */
.tried { height: 1rem; margin: -4px 0 -2px; color: var(--muted-foreground); font-size: 0.85rem; line-height: 1rem }
.tried p { margin: 0 }

footer { display: flex; gap: 8px; margin: 0; padding: 0; border: 0 }
footer button { height: 2.75rem }
.go { flex: 1; font-size: 1.1rem; font-weight: 700 }

@media (700px <= width < 1000px) {
  .controls { display: grid; grid-area: auto / span 2; grid-template-columns: repeat(3, 1fr); gap: 8px 20px }
  .tried, footer { grid-column: span 3 }
}
