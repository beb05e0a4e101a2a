.app { max-width: 84rem; margin-inline: auto; padding: 0 1.25rem 1.25rem }

header { display: flex; align-items: center; gap: 0.25rem; min-height: 4.5rem }
hgroup { display: flex; flex-wrap: wrap; align-items: baseline; gap: 0 1.25rem; margin: 0 auto 0 0 }
hgroup p { margin: 0; color: var(--muted-foreground); font: italic 1rem var(--font-heading) }
h1 { margin: 0; font-size: clamp(1.1rem, 3.2vw, 1.9rem); line-height: 1.1 }

main { display: grid; grid-template-columns: minmax(0, 1fr) 23rem; gap: 1.5rem; align-items: start }

@media (max-width: 52rem) {
  .app { padding-inline: 0.5rem }
  header { min-height: 3.25rem }
  main { grid-template-columns: minmax(0, 1fr); gap: 0.5rem }
}
