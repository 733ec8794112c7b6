.entries { width: auto; max-width: 100%; max-height: 320px; margin: 0; padding: 0; font-size: 11px; font-variant-numeric: tabular-nums; scrollbar-width: thin }
.entries :global(th), .entries :global(td) { height: 28px; padding: 0 2px; font-size: inherit; line-height: 27px }

/* All six columns fit a phone, each with room for its longest text. */
.entries :global(table) { width: 100%; min-width: 0 }
.entries :global(th:nth-child(1)) { width: 27% }
.entries :global(th:nth-child(2)) { width: 16.5% }
.entries :global(th:nth-child(3)) { width: 10.5% }
.entries :global(th:nth-child(4)) { width: 15.5%; padding-inline-start: 6px }
.entries :global(td:nth-child(4)) { padding-inline: 6px 0 }
.entries :global(th:nth-child(5)) { width: 15% }

.row-link { font: inherit; font-weight: 600 }
.named { color: var(--gait); font-weight: 700 }

@media (850px <= width < 1280px) {
  .entries { font-size: 0.85rem }
}

@media (width >= 1280px) {
  .entries { min-height: 0; max-height: none }

  /* This is what an empty list says. */
  .entries > :global(:has(> .table-icon)) { padding-block: 12px }
}

/* The dials fill their button, so the chosen row's highlight goes on their cell, and there's no room for a border. */
@media (forced-colors: active) {
  .row-link { border: 0 }
  .entries :global(td:has([aria-current])) { background: Highlight }
  .entries .row-link[aria-current] { background: none; color: HighlightText }
}
