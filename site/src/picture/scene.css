.sky { user-select: none; }
.wisp { fill: none; stroke: #fff; stroke-width: 1.5; stroke-linecap: round; opacity: 0.12; }
.aim { fill: none; stroke: #fff; stroke-width: 2; opacity: 0.6; }

.cue {
  fill: #fff;
  stroke: var(--ink);
  stroke-width: 5;
  stroke-linejoin: round;
  paint-order: stroke;
  font: 600 21px var(--font-sans);
  text-anchor: middle;
}
