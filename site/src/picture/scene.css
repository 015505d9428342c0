.sky { user-select: none; }
.wisp { fill: none; stroke: #fff; stroke-width: 1.5; stroke-linecap: round; opacity: 0.12; }
.aim { fill: none; stroke: #fff; stroke-width: 2; opacity: 0.6; }
