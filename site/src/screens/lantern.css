.lantern { height: var(--lantern-height, 1.1rem); overflow: visible; }
.silk { fill: #ffffff1f; }
.ribs { fill: none; stroke: #0004; stroke-width: 0.7; }
.frame { stroke: #ffffff55; stroke-width: 1.3; }

.lit { filter: drop-shadow(0 0 0.25rem #ff9a3c); }
.lit .silk { fill: #ff8a45; }
.lit .frame { stroke: var(--gold); }

.won { display: flex; gap: 0.1rem; }
