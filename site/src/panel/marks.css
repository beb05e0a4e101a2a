.marking { display: flex; align-items: center; gap: 1rem }
strong { display: block; color: var(--guess) }

.compass { display: grid; grid-template: repeat(3, 2.6rem) / repeat(3, 2.6rem); gap: 3px }
.compass button { width: 100%; min-width: 0; height: 100%; min-height: 0 }
.compass :global(svg) { rotate: var(--turn, 0deg) }
.compass [aria-pressed="true"] { background: var(--guess); color: var(--night) }
.erase { grid-area: 2 / 2 }
