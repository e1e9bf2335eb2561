.menu { --dish-width: min(18rem, 55vw); margin: 0; border: 1px solid var(--line); border-radius: var(--radius); background: var(--surface) }
.menu :global(tr:has(.unserved)) { --row-background: var(--muted) }

/* A description has no box of its own, so that a pinned title can slide down the whole cell. */
.description { display: contents }
.title { display: flex; flex-wrap: wrap; align-items: baseline; gap: 0.2rem 0.4rem; min-width: var(--dish-width) }
small { display: block; margin-top: 0.1rem; color: var(--muted-foreground); font-size: 0.8rem; font-weight: 400 }
.offers { font-style: italic }

.verdict { display: flex; gap: 0.3rem; min-width: 8rem; color: var(--muted-foreground); font-size: 0.82rem }
.verdict :global(svg) { flex: none; height: 1lh }
.yes { color: var(--fine); font-weight: 600 }
.swapped { color: var(--swap); font-weight: 400 }

/* Roomier cells. Unlike the pinning, this is for paper too. It also reaches the cards in a window
   of exactly 48rem, which is the widest at which data_table draws them. */
@media (width >= 48rem) {
  .menu :global(td) { vertical-align: top; padding-block: 0.6rem }
}

/* Pinning, which is only for a table on a screen. data_table pins the first row and column. Each
   name also slides along its own cell, so that it's the last of its row or column to go.
   place_sheet.css gives the menu its height, under the same query. */
@media screen and (width > 48rem) {
  .menu {
    /* These two are data_table's own measures. */
    --header-height: 2rem;
    --cell-end-padding: 0.75rem;

    --gutter: 0.625rem;
    --pinned-width: calc(var(--gutter) + var(--dish-width) + var(--cell-end-padding));
    --name-clearance: 0.5rem;
  }

  /* The gutter goes inside the pinned column, or verdicts would show through it. */
  .menu { padding-inline-start: 0 }
  .menu :global(tr > :first-child) { padding-inline-start: var(--gutter); overflow: visible; background-clip: padding-box }

  /* A diner's name stops just clear of the pinned column. */
  .menu :global(th > span) { position: sticky; left: calc(var(--pinned-width) + var(--name-clearance)) }

  /* A dish's name stops under the header, and has its row's background to hide what slides by. */
  .title { position: sticky; top: var(--header-height) }
  .description, .title { background: inherit }
}
