.menu { --dish-width: min(18rem, 55vw); margin: 0; border: 1px solid var(--line); border-radius: var(--radius); background: var(--surface) }
.menu :global(tr:has(.unserved)) { --row-background: var(--muted) }

.description { display: grid; gap: 0.1rem; min-width: var(--dish-width) }
.title { display: flex; flex-wrap: wrap; align-items: baseline; gap: 0.2rem 0.4rem }
small { color: var(--muted-foreground); font-size: 0.8rem; font-weight: 400 }
.offers { font-style: italic }

.verdict { display: flex; gap: 0.3rem; min-width: 8rem; color: var(--muted-foreground); font-size: 0.82rem }
.verdict :global(svg) { flex: none; height: 1lh }
.yes { color: var(--fine); font-weight: 600 }
.swapped { color: var(--swap); font-weight: 400 }

@media (min-width: 48rem) {
  .menu :global(td) { vertical-align: top; padding-block: 0.6rem }
}

/* Where the rows aren't cards, the names stay put as the menu scrolls. Each also slides along its
   own cell, so that it's the last of its row or column to go. */
@media screen and (width > 48rem) {
  /* The gutter goes inside the pinned column, or verdicts would show through it. */
  .menu { --gutter: 0.625rem; padding-inline-start: 0 }
  .menu :global(tr > :first-child) { padding-inline-start: var(--gutter); overflow: visible; background-clip: padding-box }
  .menu :global(th > span) { position: sticky; left: calc(var(--dish-width) + var(--gutter) + 1.25rem) }

  .description { display: contents; background: inherit }
  .description small { display: block; margin-top: 0.1rem }
  .title { position: sticky; top: 2rem; min-width: var(--dish-width); background: inherit }
}
