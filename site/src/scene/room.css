.grout { fill: #12484e; }
.tile { fill: #1b6269; }
.tile.other { fill: #1a5d65; }
.wood { fill: #96592f; stroke: #0d2326; stroke-width: 2; }
.steel { fill: #b9c8cb; stroke: #0d2326; stroke-width: 2; }
.slats { stroke: #85999e; stroke-width: 1.5; }
.cupboard { fill: #15333a; }
.hook { stroke: #e9be62; stroke-width: 4; stroke-linecap: round; }
.plaque { fill: #fff6e2; stroke: #0d2326; stroke-width: 2; }
text { text-anchor: middle; dominant-baseline: central; font-weight: 800; }
.sign { fill: #2b4a50; font-size: 14px; letter-spacing: 3px; }

.frame { fill: #04181c40; stroke: #bfe5e270; stroke-width: 2; }
.notch { stroke: #bfe5e240; stroke-width: 1.5; stroke-dasharray: 5 6; }
.disc { fill: #fff6e2; }
.numeral { fill: #15333a; font-size: 22px; }

.water { fill: #bfeeff; opacity: 0; transition: opacity 0.25s; }
.water.running { opacity: 0.7; transition: none; }
.pipe { fill: none; stroke: #b9822f; stroke-width: 17; }
.pipe.shine { stroke: #f0cd7c; stroke-width: 6; }
.brass { fill: #dca94d; stroke: #0d2326; stroke-width: 2; }
.foam { fill: #f2fcff; stroke: #b8e0ea; stroke-width: 2; }
.basin { fill: #e9e3d3; stroke: #0d2326; stroke-width: 2; }
.basin.lip { fill: #fffaf0; }
.bubble { fill: #ffffff22; stroke: #e2f9ffb0; stroke-width: 1.5; opacity: 0; }

@media (prefers-reduced-motion: no-preference) {
  .bubble { animation: rise 6.3s linear infinite; }
}

@keyframes rise {
  10% { opacity: 1; }
  50% { translate: 12px -100px; }
  80% { opacity: 0.7; }
  100% { translate: -6px -210px; }
}
