.help { width: 33rem }
strong { color: var(--gait) }
p, ul { margin-block: 0.6rem }
