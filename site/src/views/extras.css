.extras { display: grid; margin: 0 0 0.3rem 1.15rem; border-inline-start: 2px solid var(--rim) }
small { padding: 0.2rem 0.7rem 0; color: var(--muted-foreground) }

label {
  display: grid;
  grid-template-columns: auto minmax(0, 1fr);
  align-content: center;
  align-items: center;
  width: auto;
  min-height: 2rem;
  padding: 0.2rem 0.7rem;
  border-radius: 0 var(--radius) var(--radius) 0;
  font-size: 0.9rem;
  cursor: pointer;
}
@media (hover: hover) {
  label:hover { background: var(--tint) }
}

/* The whole row ticks its box, and is tall enough for a finger. */
@media (any-pointer: coarse), (max-width: 47rem) {
  label { min-height: 44px }
}
