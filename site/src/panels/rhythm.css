.rhythm { display: grid; gap: 5px; align-content: start }
.left { --mark: var(--left); top: 5px }
.right { --mark: var(--right); top: 23px }
.flight { --mark: light-dark(#f8c4df, #83406a) }

/* There's a line for each second. */
.lanes { position: relative; height: 42px; overflow: hidden; border-radius: 8px; background: linear-gradient(to left, var(--edge) 1px, transparent 1px) 0 0 / 25%, var(--paper) }
.lanes i { position: absolute; height: 14px; border-radius: 4px; background: var(--mark) }
.lanes .flight { height: 100%; border-radius: 0 }
p { margin: 0; color: var(--muted-foreground); font-size: 0.8rem }
strong { color: var(--gait) }
