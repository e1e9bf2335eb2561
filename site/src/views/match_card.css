.match {
  position: relative;
  display: grid;
  grid-template: "table title bill" auto "table seats seats" 1fr / auto minmax(0, 1fr) auto;
  gap: 0.6rem 1.5rem;
}

figure { grid-area: table; display: grid; place-content: center; justify-items: center; gap: 0.5rem; margin: 0 }
figcaption { color: var(--muted-foreground); font-size: 0.78rem; text-align: center }

header { grid-area: title }
h3 { font-size: 1.35rem }
.rank { margin-inline-end: 0.5rem; color: var(--primary-text); font-style: italic }
.about, small { color: var(--muted-foreground); font-size: 0.82rem }

.likely-bill { grid-area: bill; display: grid; align-content: start; text-align: end }
.likely-bill strong { font: 700 1.35rem var(--font-heading) }

.seats { grid-area: seats; margin: 0; padding: 0; list-style: none }
.seats li {
  display: grid;
  grid-template-columns: 8.5rem minmax(0, 1fr);
  column-gap: 0.75rem;
  margin: 0;
  padding-block: 0.4rem;
  border-top: 1px dotted var(--wood-edge);
}
.who b { color: var(--ink); overflow-wrap: anywhere }
.who small { white-space: nowrap }

@media (max-width: 40rem) {
  .match {
    --table-size: 5.25rem;
    grid-template: "table title" "table bill" "seats seats" / 5.5rem minmax(0, 1fr);
    column-gap: 1rem;
  }
  .likely-bill { text-align: start }
  .seats li { grid-template-columns: minmax(0, 1fr) }
}
