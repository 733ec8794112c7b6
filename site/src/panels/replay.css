.replay { display: flex; flex: 1 1 17rem; align-items: center; gap: 8px; max-width: 26rem }
.replay :global(input) { flex: 1; width: 0 }
