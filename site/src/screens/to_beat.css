.to-beat { color: var(--dim); font-size: 0.85rem; white-space: nowrap; }
.to-beat b { color: var(--paper); font-variant-numeric: tabular-nums; }
