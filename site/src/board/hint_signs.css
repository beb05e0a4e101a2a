.to-test, .wrong { fill: none; stroke: var(--advice); stroke-width: 8; stroke-linecap: round; stroke-linejoin: round }
.wrong { filter: drop-shadow(0 0 3px var(--night)) }
.sure :global(.specter), .certain { color: var(--advice) }
