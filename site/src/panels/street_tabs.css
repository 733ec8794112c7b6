.streets { flex: 1; justify-content: safe center; min-width: 0; gap: 2px; border: 0; box-shadow: none; overflow-x: auto; scrollbar-width: none }
.streets :global([role=tab]) { flex-direction: column; gap: 3px; height: auto; padding: 5px 11px 7px; border: 1px solid transparent; border-radius: 10px; box-shadow: none; font-size: 0.85rem }
.streets :global([role=tab][aria-selected=true]) { border-color: var(--edge); background: var(--panel) }
.pips { display: flex; gap: 4px }
.pips i { width: 9px; height: 9px; border: 1.5px solid var(--muted-foreground); border-radius: 50%; opacity: 0.55 }
.pips i.won { border-color: var(--gait); background: var(--gait); opacity: 1 }

@media (width < 1180px) {
  .streets { flex-basis: 100%; order: 1 }
}

/* The pips keep their colors, so they need their usual ground on the chosen street too. */
@media (forced-colors: active) {
  .streets :global([role=tab][aria-selected=true]) { border-color: Highlight; background: Highlight }
  .pips { forced-color-adjust: none; border-radius: 999px; background: Canvas; box-shadow: 0 0 0 2px Canvas }
  .pips i { opacity: 1 }
}
