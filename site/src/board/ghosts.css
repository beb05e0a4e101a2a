.beam, .specter { color: var(--guess) }
.real { color: var(--frost) }

.beam { fill: url(#guessed-beam); stroke: currentColor; stroke-opacity: 0.3; stroke-width: 1.5; stroke-linejoin: round }
.beam.real { fill: url(#real-beam) }
.beam.chosen { stroke-opacity: 1; stroke-width: 5 }

.arrow { fill: currentColor }
.sheet { fill: currentColor; fill-opacity: 0.88; filter: drop-shadow(0 0 8px currentColor) }
.white { fill: #fff }
.pupil { fill: var(--night) }

@media (prefers-reduced-motion: no-preference) {
  .real .hovering { animation: hover 1.8s ease-in-out infinite alternate }
}

@keyframes hover { to { translate: 0 -6px } }
