rect { fill: #fff; fill-opacity: 0; outline: none; -webkit-tap-highlight-color: transparent }
rect:focus-visible { stroke: #fff; stroke-width: 4 }
.open { cursor: pointer }

@media (hover: hover) {
  .open:hover { fill-opacity: 0.08 }
}
