ul { margin: 0.75rem 0 0; padding: 0; list-style: none }

.day { display: flex; flex-wrap: wrap; align-items: center; gap: 0.4rem; margin: 0; padding-block: 0.6rem; border-top: 1px solid var(--line) }
.day b { width: 6.5rem; font: 700 1.1rem var(--font-heading) }
.day div { flex: 1 1 16rem; display: grid; grid-template-columns: repeat(auto-fill, minmax(15rem, 1fr)); gap: 0.4rem }

.sitting {
  display: grid;
  justify-content: start;
  gap: 0;
  padding: 0.45rem 0.7rem;
  border: 1px dashed var(--wood-edge);
  border-radius: var(--radius);
  font-size: 0.88rem;
  text-align: start;
}
.sitting span::first-letter { text-transform: uppercase }
.sitting small { color: var(--muted-foreground) }
.sitting:hover, .sitting[aria-pressed="true"] { border-color: var(--primary) }
.sitting[aria-pressed="true"] { box-shadow: 0 0 0 1px var(--primary) }

.works { border-style: solid; background: var(--surface) }
.works small { color: var(--fine); font-weight: 600 }
