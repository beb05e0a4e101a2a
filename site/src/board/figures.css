.angel { --lit: var(--marble); --shaded: #c2bcb2; --line: #7d7882 }
.angel.gilded { --lit: #ffe29a; --shaded: #dba543; --line: #85591b }
.angel.frozen { --lit: #d5f5ff; --shaded: #7cc8ea; --line: #357ba6 }

.robe, .wing, .folds { stroke: var(--line); stroke-width: 1.5; stroke-linejoin: round; stroke-linecap: round }
.robe { fill: var(--lit) }
.wing { fill: var(--shaded) }
.folds { fill: none }
.shadow { fill: #05061088 }

.frost { fill: var(--frost); fill-opacity: 0.24; stroke: var(--frost); stroke-opacity: 0.5; stroke-width: 2 }
.eye { fill: none; stroke: var(--frost); stroke-width: 3.5; stroke-linejoin: round }
.iris { fill: var(--frost) }
.dust { fill: #0a0a14; fill-opacity: 0.45; stroke: var(--candle); stroke-opacity: 0.25; stroke-width: 2 }
.tag { fill: var(--night) }
.footprints { fill: var(--candle); fill-opacity: 0.8 }

.miniature { flex: none; width: 1.5em; height: 1.5em; overflow: visible }

.badge-unexplained { fill: var(--frost) }
.badge-contradicted { fill: var(--alarm) }
text { fill: var(--night); font: bold 23px var(--font-sans); text-anchor: middle }
.sight-dot { fill: var(--guess) }
.risk-ring { fill: none; stroke: var(--alarm); stroke-width: 7 }
.tick-badge { fill: currentColor }
.tick { fill: none; stroke: var(--night); stroke-width: 5; stroke-linecap: round; stroke-linejoin: round }
.found-ring { color: var(--marble) }
.rim { fill: none; stroke: currentColor; stroke-width: 6 }
