.logbook { display: flex; flex-direction: column; gap: 6px; padding-inline: 8px }
h2 { padding-inline-start: 6px }
.segmented { width: 100% }
.segmented button { flex: auto; padding-inline: 6px; font-size: 0.75rem }

@media (700px <= width < 1280px) {
  .logbook { display: grid; grid-template-columns: 310px minmax(0, 1fr); align-items: start; column-gap: 14px }
  header { grid-column: span 2 }
  .segmented { width: auto }
}

/* It's as high as the picture and the deck beside it, however long its list is. */
@media (width >= 1280px) {
  .logbook { grid-area: 2 / 2 / span 2; contain: size }
}
