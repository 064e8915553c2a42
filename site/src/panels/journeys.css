.winder { cursor: ew-resize; touch-action: pan-y; user-select: none; }
.journeys { display: block; width: 100%; }

text { dominant-baseline: central; }
.lane { fill: var(--well); }
.lane-name { fill: var(--muted-foreground); font-size: 12px; }
.lap { stroke: var(--muted-foreground); stroke-dasharray: 2 4; opacity: 0.6; }
.playhead { stroke: var(--primary-text); stroke-width: 2; }
.playhead.off-course { stroke-dasharray: 6 5; }

.casing, .thread { fill: none; stroke-linejoin: round; }
.casing { stroke: color-mix(in oklab, var(--note), black 30%); stroke-width: 5.5; }
.thread { stroke: var(--note); stroke-width: 4; }
circle { fill: var(--note); stroke: color-mix(in oklab, var(--note), black 30%); }
.letter { fill: var(--on-note); font-weight: 700; text-anchor: middle; }

.beat { fill: var(--move); }
.beat.missed { fill: none; stroke: var(--move); stroke-width: 0.8; }
.beat.closing { opacity: 0.35; }
