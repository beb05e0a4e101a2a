.help { width: min(36rem, 94vw); max-width: none }
h2 { font-size: 1.7rem; outline: none }
svg { width: 100%; border-radius: 10px }
strong { color: var(--candle) }
li + li { margin-top: 0.4rem }
