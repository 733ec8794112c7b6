.walk-card { position: absolute; top: 86px; right: 12px; display: grid; gap: 8px; width: 21rem; padding: 14px 18px 16px; border-radius: 14px; background: var(--panel); box-shadow: 0 8px 28px #10182840; animation: arrive 0.3s ease-out }
h2 { margin: 0; font-size: 1.5rem; font-style: italic }
p { margin: 0; line-height: 1.35 }
.advice { color: var(--muted-foreground) }
.prize { display: flex; align-items: center; gap: 6px; color: var(--gait); font-weight: 700 }
button { justify-self: start }

@keyframes arrive { from { opacity: 0; transform: translateY(10px) } }
@media (prefers-reduced-motion: reduce) { .walk-card { animation: none } }

/* Here the logbook has narrowed the picture. */
@media (1280px <= width < 1440px) {
  .walk-card { gap: 5px; width: 17.5rem; padding: 10px 14px 12px; font-size: 0.85rem }
  h2 { font-size: 1.25rem }
}

/* It stays over the picture, below the score, since a card in the flow would shift the dials under a finger. */
@media (width < 700px) {
  .walk-card { inset: calc(2rem + 16px) 6px auto; grid-template-columns: 1fr auto; align-items: center; gap: 2px 8px; width: auto; padding: 6px 12px 8px; font-size: 0.8rem }
  h2 { font-size: 1.15rem; line-height: 1.2 }
  p { line-height: 1.25 }

  /* The button goes beside the advice, so that the card ends above a floating tub's shower. */
  h2, p { grid-column: span 2 }
  .advice:has(+ button) { grid-column: 1 }
  button { padding-inline: 8px }
}
