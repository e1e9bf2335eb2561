.editor { width: 41rem; max-width: calc(100vw - 1.5rem); background: var(--surface) }
form { max-width: none }
h2 { font-size: 1.45rem; overflow-wrap: anywhere }

/* The buttons stay at the bottom as the form scrolls, and what has the focus stays clear of them. */
.editor { padding-bottom: 0; scroll-padding-block: 2.5rem 5rem }
footer { position: sticky; bottom: 0; padding-block: 0.75rem; border-top: 1px solid var(--line); background: var(--surface) }

/* Notices move into an open dialog, where they would lie over the form, so they wait for it to close. */
.editor :global(:is(.toasts, #notices)) { display: none }

.pills { display: flex; flex-flow: row wrap; gap: 0.35rem }
.pills label {
  position: relative;
  display: block;
  min-height: 0;
  padding: 0.25rem 0.75rem;
  border: 1px solid var(--wood-edge);
  border-radius: 2rem;
  cursor: pointer;
}
.pills input { position: absolute; inset: 0; width: 100%; height: 100%; margin: 0; opacity: 0; cursor: inherit }
.pills label:hover { background: var(--wood) }
.pills label:has(:checked) { border-color: transparent; background: var(--primary); color: var(--primary-foreground) }
.pills label:has(:focus-visible) { outline: 2px solid var(--ring); outline-offset: 2px }
.avoided label:has(:checked) { text-decoration: line-through }

@media (forced-colors: active) {
  .pills label:has(:checked) { outline: 2px solid Highlight }
}
