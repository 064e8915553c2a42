.skin { fill: #e9705f; stroke: #0d2326; stroke-width: 2; stroke-linejoin: round; }
.suckers { stroke: #ffd3bd; stroke-width: 5.5; stroke-linecap: round; }
.freckles { stroke: #cf5648; stroke-width: 9; stroke-linecap: round; }
.cap, .white { fill: #fffdf6; stroke: #0d2326; stroke-width: 2; stroke-linejoin: round; }
.cap-band { fill: none; stroke: #1b8a94; stroke-width: 6; }
.cheek { fill: #f79f8c; }
.pupil { fill: #0d2326; }
.mouth { fill: none; stroke: #0d2326; stroke-width: 3.5; stroke-linecap: round; }
.question { fill: #fff6e2; font-size: 44px; font-weight: 800; }

@media (prefers-reduced-motion: no-preference) {
  .eye { animation: blink 5s infinite; }
}

@keyframes blink { 96%, 100% { scale: 1 1; } 98% { scale: 1 0.1; } }
