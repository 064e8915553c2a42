.handle { fill: #33241f; stroke: #0d2326; stroke-width: 0.8; }
.wall, .rim { fill: var(--note); stroke: #0d2326; stroke-width: 1; stroke-linejoin: round; }
.rim { fill: color-mix(in oklab, var(--note), black 14%); }
.inside { fill: color-mix(in oklab, var(--note), white 38%); }
text { fill: var(--on-note); font-weight: 800; text-anchor: middle; dominant-baseline: central; }
