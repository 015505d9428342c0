.zenith { stop-color: var(--zenith); }
.upper { stop-color: var(--upper); }
.lower { stop-color: var(--lower); }
.skyline { stop-color: var(--skyline); }

.night, .night-water, .stars, .sun, .glitter, .clouds, .fireflies, .window {
  transition: opacity 1.5s, translate 1.5s;
}

.night { opacity: calc(var(--dusk) * 0.85); }
.night-water { fill: #10143a; opacity: calc(0.18 + var(--dusk) * 0.42); }
.stars { fill: #fff6e0; opacity: calc(var(--dusk) * 0.75); }
.sun { translate: 0 calc(var(--dusk) * 125px); }
.disc { fill: #fff1c9; }
.glitter { fill: #fff1c9; opacity: calc(0.45 - var(--dusk) * 0.6); filter: blur(10px); }
.clouds { fill: var(--skyline); opacity: calc(0.15 - var(--dusk) * 0.09); }

.far-hills { fill: color-mix(in oklab, var(--lower) 58%, var(--zenith)); }
.near-hills { fill: color-mix(in oklab, var(--upper) 55%, var(--land)); }
.village { fill: color-mix(in oklab, var(--upper) 18%, var(--land)); }
.window { fill: #ffcf70; opacity: calc(0.25 + var(--dusk)); }
.plot { fill: none; stroke: #182a30; stroke-width: 2; stroke-linejoin: round; }
.plot.planted { fill: #23403bea; }
.land { fill: var(--land); }
.rice { fill: none; stroke: #24403c; stroke-width: 1.5; stroke-linecap: round; opacity: 0.6; }
.fireflies { fill: #e9ff9a; opacity: calc(var(--dusk) * 1.3 - 0.45); }
