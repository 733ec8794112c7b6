.goal { position: absolute; bottom: 12px; left: 12px; max-width: 19rem; padding: 8px 12px 10px; border-radius: 12px; background: color-mix(in srgb, var(--panel) 94%, transparent); font-size: 0.85rem }
.goal p { margin: 0 0 6px; line-height: 1.3 }
.goal strong { display: block }
.goal ul { display: flex; gap: 6px; margin: 0; padding: 0; list-style: none }
.goal li { display: flex; flex-direction: column; align-items: center; margin: 0 }
.best { color: var(--gait); font-size: 0.7rem; font-variant-numeric: tabular-nums; line-height: 1rem; white-space: nowrap }
.stamp { display: flex; align-items: center; gap: 4px; padding: 2px 10px; border: 1.5px dashed var(--gait); border-radius: 999px; color: var(--gait); font-weight: 700 }
.stamp.won { border-style: solid; background: var(--gait); color: var(--panel) }

@media (width < 700px) {
  .goal { position: static; display: flex; align-items: center; justify-content: space-between; gap: 8px; max-width: none; padding: 6px 2px 0; background: none; font-size: 0.8rem }
  .goal p { margin: 0 }

  /* There's always room for a best time, so that the first one doesn't shift the dials. */
  .goal ul { height: 2.6rem }
  .goal strong { display: none }
  .stamp { padding-inline: 8px }
}
