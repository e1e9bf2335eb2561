.alert { margin-bottom: 1rem }
.ordering { display: flex; flex-wrap: wrap; align-items: start; gap: 1.75rem }
.choosers { flex: 100 1 24rem; display: grid; gap: 1.25rem }

.chooser { display: grid; gap: 0.2rem }
legend b { color: var(--ink); font: 700 1.2rem var(--font-heading); margin-inline-end: 0.3rem }
legend small { color: var(--muted-foreground); font-weight: 400 }

.chooser label {
  display: grid;
  grid-template-columns: auto minmax(0, 1fr);
  align-items: start;
  width: auto;
  padding: 0.45rem 0.7rem;
  border: 1px solid var(--line);
  border-radius: var(--radius);
  background: var(--surface);
  cursor: pointer;
}
.chooser label:hover { border-color: var(--rim) }
.chooser label:has(:checked) { border-color: var(--rim); background: var(--tint) }
.chooser input { margin-top: 0.1rem }
