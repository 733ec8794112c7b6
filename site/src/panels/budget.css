.budget { display: grid; gap: 5px; align-content: start }
.shove { --mark: #f08a24 }
.drop { --mark: #b99b78 }
.motion { --mark: #17a398 }
.springs { --mark: #8794ab }

dl { display: grid; grid-template-columns: auto 1fr 3.6rem; align-items: center; gap: 4px 8px; margin: 0; font-size: 0.85rem; line-height: 19px }
dt, dd { margin: 0 }
.bar { display: flex; height: 14px; overflow: hidden; border-radius: 4px; background: var(--paper) }
.bar i { background: var(--mark) }
.figure { font-weight: 700; font-variant-numeric: tabular-nums; text-align: end }
p { margin: 0; color: var(--muted-foreground); font-size: 0.8rem }
