aside { display: grid; grid-template-columns: minmax(0, 1fr); gap: 0.9rem }
section { padding: 1rem 1.1rem; border: 1px solid var(--edge); border-radius: 14px; background: var(--slate) }

.top-line { display: grid; grid-template-columns: 1fr auto auto; align-items: center; margin: -0.5rem -0.6rem 0 0 }
.top-line button { color: var(--muted-foreground) }

h2 { margin: 0 0 0.6rem; font-size: 1.7rem }
.eyebrow, dt { margin: 0; color: var(--muted-foreground); font-size: 0.72rem; letter-spacing: 0.12em; text-transform: uppercase }
dl { display: flex; justify-content: space-between; margin: 0 }
dd { margin: 0; color: var(--marble); font: 1.25rem var(--font-heading) }

.controls { padding-top: 0.4rem }
.controls :global([role="tab"]) { flex: 1; justify-content: center; min-height: 2.75rem; font-size: 1rem }
.controls :global([role="tabpanel"]) { display: grid; gap: 0.6rem; align-content: start; min-height: 14.75rem; padding: 0.9rem 0 0; margin: 0 }
.controls :global(p[role="status"]) { min-height: 2lh }
.aids { display: flex; flex-wrap: wrap; align-content: start; gap: 0.5rem; margin-top: 0.6rem; padding-top: 0.9rem; border-top: 1px solid var(--edge) }
.hush { margin: 7.5rem 0 6rem; color: var(--candle); font: italic 1.5rem var(--font-heading); text-align: center }

/* On a phone, the placard goes above the board, and the controls come straight after that. */
@media (max-width: 52rem) {
  aside { display: contents }
  .controls { padding: 0 0.75rem 0.75rem }
  .placard { order: -1; display: grid; grid-template-columns: 1fr auto; align-items: center; padding: 0.3rem 0.75rem 0.5rem }
  .top-line { grid-area: 1 / 2; margin-top: 0 }
  .eyebrow { display: none }
  h2 { margin: 0; font-size: 1.25rem }
  dl { grid-column: 1 / -1 }
  dd { font-size: 1.1rem }

  /* Undo and Hint go beside the tabs, where no tool or report can move them from under a finger. */
  .tools { display: grid; grid-template-columns: minmax(0, 1fr) auto auto }
  .tools :global([role="tablist"]) { gap: 0 }
  .tools :global([role="tab"]) { padding-inline: 0; font-size: min(1rem, 3.8vw) }
  .aids { display: contents }
  .aids :global(button) { flex-direction: column; gap: 0; width: 2.75rem; min-height: 2.75rem; margin: 0.2rem 0 0 0.3rem; padding: 0; font-size: 0.75rem }

  /* A hint's words take the row between a tool's controls and its instructions. */
  .tools :global([role="tabpanel"]) { grid-area: 2 / 1 / 7 / -1; grid-template-rows: subgrid; gap: 0; padding-top: 0.75rem }
  .tools :global([role="tabpanel"] > *) { margin-bottom: 0.25rem }
  .aids :global(p) { grid-area: 5 / 1 / 6 / -1 }
  .tools :global(.instructions) { grid-row: -2 }
}
