.ending { display: grid; gap: 0.7rem; padding-top: 0.6rem }
h3 { margin: 0; font-size: 1.7rem; outline: none }

ul { display: grid; gap: 0.4rem; margin: 0 0 0.3rem; padding: 0 }
li { display: flex; align-items: center; gap: 0.6rem; margin: 0; color: var(--muted-foreground) }
li :global(svg) { display: block; width: 1.6rem; height: 1.6rem; stroke-width: 1.2 }
.won { color: var(--marble) }
.won :global(svg) { fill: var(--candle); stroke: var(--candle) }

.certainty { margin: 0 0 0.3rem }

h4 { margin: 0 0 0.3rem; color: var(--muted-foreground); font-size: 0.72rem; font-weight: 400; letter-spacing: 0.12em; text-transform: uppercase }
ol { display: grid; gap: 0.2rem; margin: 0 0 0.3rem; padding: 0; list-style: none }
ol li { display: block }
strong { color: var(--frost); font-weight: 500 }

@media (prefers-reduced-motion: no-preference) {
  .won span { animation: award 0.5s backwards }
  .won:nth-child(2) span { animation-delay: 0.25s }
  .won:nth-child(3) span { animation-delay: 0.5s }
}

@keyframes award { from { scale: 0; rotate: -90deg } 70% { scale: 1.4 } }
