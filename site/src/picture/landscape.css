.zenith { stop-color: var(--zenith); }
.upper { stop-color: var(--upper); }
.lower { stop-color: var(--lower); }
.skyline { stop-color: var(--skyline); }

.fading { transition: opacity 1.5s; }
.sinking { transition: translate 1.5s; }

.far-star, .sun { fill: #fff1c9; }
.moon { display: var(--moon, none); }
.clouds { fill: var(--skyline); opacity: 0.15; }
.night-water { fill: #0b1030; opacity: 0.5; }

.far-hills { fill: color-mix(in oklab, var(--lower) 58%, var(--zenith)); }
.near-hills { fill: color-mix(in oklab, var(--upper) 55%, var(--land)); }
.village { fill: color-mix(in oklab, var(--upper) 18%, var(--land)); }
.window { fill: #ffcf70; }
.plot { fill: none; stroke: #182a30; stroke-width: 2; stroke-linejoin: round; }
.plot.planted { fill: #23403bea; }
.land { fill: var(--land); }
.rice { fill: none; stroke: #24403c; stroke-width: 1.5; stroke-linecap: round; opacity: 0.6; }
.firefly { fill: #e9ff9a; }
