.match {
  position: relative;
  display: grid;
  grid-template: "table title bill" auto "table seats seats" 1fr "table hint hint" / auto minmax(0, 1fr) auto;
  gap: 0.6rem 1.5rem;
}
.match:hover { border-color: var(--primary); box-shadow: 0 4px 18px #4a2a0a1a }

/* The name's link covers the whole card. */
h3 :global(a) { color: inherit; text-decoration: none }
h3 :global(a)::after { content: ""; position: absolute; inset: 0 }
.hint { grid-area: hint; margin-top: -0.5rem; color: var(--primary-text); font-size: 0.82rem; text-align: end }

figure { grid-area: table; display: grid; place-content: center; justify-items: center; gap: 0.5rem; margin: 0 }
figcaption { color: var(--muted-foreground); font-size: 0.78rem; text-align: center }

header { grid-area: title }
h3 { font-size: 1.35rem }
.rank { margin-inline-end: 0.5rem; color: var(--primary-text); font-style: italic }
.about, small { color: var(--muted-foreground); font-size: 0.82rem }

.likely-bill { grid-area: bill; display: grid; align-content: start; text-align: end }
.likely-bill strong { font: 700 1.35rem var(--font-heading) }

.seats { grid-area: seats; margin: 0; padding: 0; list-style: none }
.seats li {
  display: grid;
  grid-template-columns: 8.5rem minmax(0, 1fr);
  column-gap: 0.75rem;
  margin: 0;
  padding-block: 0.4rem;
  border-top: 1px dotted var(--wood-edge);
}
.who b { color: var(--ink); overflow-wrap: anywhere }
.who small { white-space: nowrap }

@media (max-width: 40rem) {
  .match {
    --table-size: 5.25rem;
    grid-template: "table title" "table bill" "seats seats" "hint hint" / 5.5rem minmax(0, 1fr);
    column-gap: 1rem;
  }
  .likely-bill { text-align: start }
  .seats li { grid-template-columns: minmax(0, 1fr) }
}
