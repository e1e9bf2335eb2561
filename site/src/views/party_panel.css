section, ul { display: grid; gap: 0.85rem }
section { outline: none }
ul { margin: 0; padding: 0; list-style: none }
ul:empty { display: none }

.diner { display: flex; align-items: start; margin: 0 }
.diner div { flex: 1; display: grid; margin-inline: 0.7rem 0.25rem; overflow-wrap: anywhere }
.diner b { color: var(--ink) }
.diner small { color: var(--muted-foreground) }

.initial {
  flex: none;
  display: grid;
  place-content: center;
  width: 2.5rem;
  height: 2.5rem;
  border: 3px solid var(--rim);
  border-radius: 50%;
  background: var(--tint);
  color: var(--ink);
  font: 700 1.1rem var(--font-heading);
  text-transform: uppercase;
}
