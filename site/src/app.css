.page { max-width: 78rem; margin-inline: auto; padding: 2rem clamp(0.75rem, 3vw, 2rem) }

header { display: flex; align-items: center; gap: 1rem; margin-bottom: 1.75rem }
h1 { font-size: clamp(1.7rem, 5vw, 2.5rem); line-height: 1.1 }
h1 em { color: var(--primary-text) }
header p, footer { color: var(--muted-foreground) }

main { display: grid; grid-template-columns: minmax(0, 1fr); gap: 1.75rem }

/* In one column, the guide goes after the results. */
@media (width < 60rem) {
  main { gap: 1rem }
  aside { display: contents }
  .guide { order: 1 }
}

@media (width >= 60rem) {
  main { grid-template: auto 1fr / 20rem minmax(0, 1fr); align-items: start }
  aside { grid-row: span 2; position: sticky; top: 1rem; max-height: calc(100dvh - 2rem); overflow: auto }
}

footer { margin-top: 3rem; text-align: center; font-size: 0.85rem }
