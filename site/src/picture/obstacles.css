.wood { fill: var(--land); }
.root { fill: none; stroke: var(--land); stroke-width: 2.5; }
.leaves { fill: #10242a; }
.leaves.lit { fill: #1b3636; }
.blossom { fill: #e8553f; }

.calm circle { stroke: #dfe6f566; stroke-width: 1.5; stroke-dasharray: 2 7; stroke-linecap: round; }
.calm path { stroke: #dfe6f555; stroke-width: 2; stroke-linecap: round; }
.calm text { fill: #eef2fbcc; font: italic 21px var(--font-heading); text-anchor: middle; }
