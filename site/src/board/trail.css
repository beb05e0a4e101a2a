.entrance { fill: none; stroke: var(--candle); stroke-opacity: 0.6; stroke-width: 3 }
.trail, .safe-route { fill: none; stroke: var(--candle); stroke-opacity: 0.85; stroke-width: 7; stroke-linejoin: round; stroke-linecap: round }
.safe-route { stroke-dasharray: 10 18 }
.fatal { stroke: var(--alarm) }
.trail-end { fill: var(--candle) }
.stare { stroke: var(--alarm); stroke-width: 6; stroke-dasharray: 1 13; stroke-linecap: round }

.led { translate: var(--x) var(--y) }
.escaped .motion { translate: 4px -80px; scale: 0.8 }

@media (prefers-reduced-motion: no-preference) {
  .walking { transition: translate 0.3s linear }
  .walking .motion { animation: tiptoe 0.3s infinite }
  .escaped .motion { transition: translate 0.8s, scale 0.8s }
}

@keyframes tiptoe { 25% { rotate: -7deg } 75% { rotate: 7deg } }
