.wall { fill: hsl(var(--hue) 30% 14%) }
.dark-tiles { fill: hsl(var(--hue) 27% 17%) }
.light-tiles { fill: hsl(var(--hue) 26% 21%) }
.molding { stroke: hsl(var(--hue) 25% 26%); stroke-width: 10 }
.floor-edge { stroke: hsl(var(--hue) 25% 26%); stroke-width: 4 }
.vein { fill: none; stroke: #fff; stroke-opacity: 0.035; stroke-width: 2 }
.grout { fill: none; stroke: hsl(var(--hue) 30% 11%); stroke-width: 2 }

text { fill: hsl(var(--hue) 22% 66%); font: 23px var(--font-heading); text-anchor: middle; dominant-baseline: central }

/* The picture shrinks to fit a phone, and hints name tiles by these. */
@container (max-width: 36rem) {
  text { fill: hsl(var(--hue) 22% 80%); font-size: 46px }
}

.door-frame { stroke: #8a7a66; stroke-width: 8; filter: drop-shadow(0 0 16px #f3c56699) }
.door-leaf { fill: #6e4423 }
.pane { fill: #354784; stroke: hsl(var(--hue) 25% 30%); stroke-width: 5 }
.mullions { stroke: #1b1d39; stroke-width: 3 }
.portrait { fill: #121429; stroke: #5a4f4c; stroke-width: 4 }
.sitter { fill: #2d3156 }

.plinth { fill: #14162b; stroke: #454a73; stroke-width: 1.5 }
.ledge { fill: #9ca0c1 }
.flutes { stroke: #2f3357; stroke-opacity: 0.45; stroke-width: 2.5; stroke-linecap: round }
