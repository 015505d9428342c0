.child { fill: var(--land); }
.limb { fill: none; stroke: var(--land); stroke-width: 3; stroke-linecap: round; }

.line { fill: none; stroke: #fff3dc; stroke-width: 1.1; opacity: 0.55; }
.wing { fill: #fff4de; stroke: #5a2b2b; stroke-width: 1.5; }
.tail, .emblem { fill: #dd4432; }
.tail { stroke: #5a2b2b; stroke-width: 1.2; }
.spar { fill: none; stroke: #5a2b2b; stroke-width: 1.2; }
.pipe { fill: #8a6238; stroke: #3a2020; stroke-width: 0.7; }
.pipe.sounding { fill: var(--tone); stroke: var(--tone); stroke-width: 2; }
.hold { fill: none; stroke: var(--tone); stroke-width: 6; stroke-linecap: round; rotate: -90deg; }

.trail path { fill: none; stroke: var(--tone); }
.trail .flute-none { stroke-opacity: 0.25; }
.whole-path { stroke-width: 2.5; stroke-linejoin: round; opacity: 0.6; }

/* A phone draws the whole sky at a quarter of its size. */
@container (max-width: 760px) or (max-height: 360px) { .whole-path { stroke-width: 4.5; } }
