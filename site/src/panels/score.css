.score { position: absolute; top: 12px; right: 12px; display: flex; gap: 6px; margin: 0; padding: 6px 10px; border-radius: 12px; background: color-mix(in srgb, var(--panel) 90%, transparent); text-align: center }
.score div { min-width: 5.2rem }
.score div:first-child { min-width: 3.2rem }
dt { color: var(--muted-foreground); font-size: 0.7rem; letter-spacing: 0.06em; text-transform: uppercase }
dd { margin: 0; color: var(--gait, inherit); font-size: 1.3rem; font-weight: 700; font-variant-numeric: tabular-nums; line-height: 1.2 }

@media (width < 700px) {
  .score { top: 6px; right: 6px; gap: 2px; padding: 3px 6px }
  .score div { min-width: 4rem }
  .score div:first-child { min-width: 2.6rem }
  dt { font-size: 0.6rem }
  dd { font-size: 0.95rem }
}
