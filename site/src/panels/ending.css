.ending { position: absolute; top: 86px; right: 12px; display: grid; gap: 8px; width: 21rem; padding: 14px 18px 16px; border-radius: 14px; background: var(--panel); box-shadow: 0 8px 28px #10182840; animation: arrive 0.3s ease-out }
h2 { margin: 0; font-size: 1.5rem; font-style: italic }
p { margin: 0; line-height: 1.35 }
.advice { color: var(--muted-foreground) }
.prize { display: flex; align-items: center; gap: 6px; color: var(--gait); font-weight: 700 }
button { justify-self: start }

@keyframes arrive { from { opacity: 0; transform: translateY(10px) } }
@media (prefers-reduced-motion: reduce) { .ending { animation: none } }

/* It stays over the picture, below the score, since a card in the flow would shift the dials under a finger. */
@media (width < 700px) {
  .ending { inset: calc(2rem + 16px) 6px auto; gap: 3px; width: auto; padding: 8px 12px 10px; font-size: 0.8rem }
  h2 { font-size: 1.15rem }
}
