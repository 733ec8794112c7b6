.help { width: 33rem }
strong { color: var(--gait) }
