.scene { display: block; width: 100%; user-select: none; }
.rack { transition: opacity 0.2s; }
.rack.clearing { opacity: 0; }
.ripple { fill: none; stroke: var(--note); stroke-width: 2; opacity: 0; transform-origin: center; }
.swing { transform-origin: top center; }
.ripple, .swing { transform-box: fill-box; }

@media (prefers-reduced-motion: no-preference) {
  .arriving { animation: arrive 0.25s ease-out; }
  .ripple { animation: ripple 0.9s ease-out; }
  .swing { animation: swing 1.5s ease-in-out; }
}

@keyframes arrive { from { opacity: 0; translate: 14px 0; } }
@keyframes ripple { from { opacity: 1; } to { scale: 3; } }

@keyframes swing {
  10% { rotate: -16deg; }
  30% { rotate: 11deg; }
  50% { rotate: -6deg; }
  70% { rotate: 3deg; }
}
