.rooms { width: min(48rem, 94vw); max-width: none }
h2 { font-size: 1.7rem }

.doors { display: grid; grid-template-columns: repeat(4, 1fr); gap: 0.75rem }

.door {
  display: grid;
  justify-content: stretch;
  justify-items: center;
  gap: 0.3rem;
  padding: 2.4rem 0.3rem 0.9rem;
  border: 1px solid var(--edge);
  border-radius: 5rem 5rem 8px 8px;
  background: linear-gradient(var(--night), #232746);
  text-align: center;
}

.door:hover, .door[aria-current="true"] { border-color: var(--candle) }
strong { color: var(--marble); font: 1.1rem var(--font-heading) }
.residents, .stars { display: flex; font-size: 1.05rem }
.stars { gap: 2px; color: #6b719e }
.earned :global(svg) { fill: var(--candle); stroke: var(--candle) }

@media (max-width: 42rem) {
  .doors { grid-template-columns: 1fr 1fr }
}
