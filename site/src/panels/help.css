.help { width: 33rem }
strong { color: var(--gait) }
p, ul { margin-block: 0.6rem }
h2 { outline: none }
h3 { margin-block: 1rem 0 }
