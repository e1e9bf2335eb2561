.menu { margin: 0; border: 1px solid var(--line); border-radius: var(--radius); background: var(--surface) }
.menu :global(tr:has(.unserved)) { --row-background: var(--muted) }

.description { display: grid; gap: 0.1rem; min-width: min(18rem, 55vw) }
.title { display: flex; flex-wrap: wrap; align-items: baseline; gap: 0.2rem 0.4rem }
small { color: var(--muted-foreground); font-size: 0.8rem; font-weight: 400 }
.offers { font-style: italic }

.verdict { display: flex; gap: 0.3rem; min-width: 8rem; color: var(--muted-foreground); font-size: 0.82rem }
.verdict :global(svg) { flex: none; height: 1lh }
.yes { color: var(--fine); font-weight: 600 }
.swapped { color: var(--swap); font-weight: 400 }

@media (min-width: 48rem) {
  .menu :global(td) { vertical-align: top; padding-block: 0.6rem }
}
