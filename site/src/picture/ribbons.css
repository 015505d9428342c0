.ribbon { opacity: 0.14; transition: opacity 0.7s; }
.ribbon.next { opacity: 0.4; }
.ribbon.due { opacity: 1; }
.ribbon.won { opacity: 0; transition: opacity 2s ease-in; }
@starting-style { .ribbon, .ribbon.next, .ribbon.due { opacity: 0; } }

.approach, .lane, .arrow { fill: none; stroke-linecap: round; stroke-linejoin: round; }
.approach { stroke: var(--tone); stroke-width: 4.5; stroke-dasharray: 0 15; opacity: 0; }
.lane { stroke: var(--tone); opacity: 0; }
.approach, .lane { transition: opacity 0.7s; }
.due .approach, .next .approach { opacity: 0.9; }
.due .lane { opacity: 0.11; }

.silk { fill: var(--tone); fill-opacity: 0.85; stroke: #fff8; stroke-width: 1; transition: fill 0.3s; }
.won .silk { fill: #fffbe8; }
.arrow { stroke: var(--ink); stroke-width: 2.5; opacity: 0.55; }
.tag circle { fill: var(--ink); stroke: var(--tone); stroke-width: 2.5; }
.tag text { fill: var(--tone); font: 600 17px var(--font-sans); text-anchor: middle; }

.star { fill: var(--tone); opacity: 0.85; }
.burst { fill: none; stroke: var(--tone); stroke-width: 3; opacity: 0; }

/* A phone draws the whole sky at a quarter of its size. */
@container (max-width: 760px) or (max-height: 360px) { :global(.whole) .star { scale: 1.8; } }

@media (prefers-reduced-motion: no-preference) {
  .star { animation: kindle 1.6s ease-out; }
  .burst { animation: burst 1.2s ease-out; }
}

@keyframes kindle { from { scale: 4; rotate: -90deg; } }
@keyframes burst { from { scale: 0.1; opacity: 1; } }
