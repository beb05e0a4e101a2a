.legend { display: grid; gap: 0.45rem; margin: 0; padding: 0 1.1rem; color: var(--muted-foreground) }
.legend li { display: flex; align-items: center; gap: 0.6rem; margin: 0 }
.legend :global(svg) { font-size: 1.15rem }
.entrance { fill: none; stroke: var(--candle); stroke-width: 6 }
