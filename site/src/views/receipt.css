.receipt { flex: 1 1 19rem; position: sticky; top: 0; display: grid; gap: 0.9rem; filter: drop-shadow(0 1px 2px #0003) }

/* The mask tears the slip's lower edge into a zigzag. */
.slip {
  display: grid;
  gap: 0.7rem;
  padding: 1.25rem 1.25rem 1.75rem;
  background: light-dark(#fff, #2d2722);
  mask: conic-gradient(from -45deg at bottom, #0000, #000 1deg 89deg, #0000 90deg) 50% / 14px 100%;
}

.orders { display: flex; flex-direction: column; gap: inherit }
.items { display: grid; gap: inherit }
.out-of-sight { padding: 0.3rem; border-radius: var(--radius); background: var(--wood); font-size: 0.8rem; text-align: center; text-wrap: balance }

/* Beside the choices the receipt stays put, so a long one has to scroll by itself. */
@media (min-width: 47rem) {
  .orders { max-height: max(8rem, 100dvh - 20rem) }
  .items { overflow-y: auto }
}

h3 { font-size: 1.25rem; font-style: italic; text-align: center }
b { color: var(--ink); font-size: 0.75rem; letter-spacing: 0.06em; text-transform: uppercase }
p { display: flex; justify-content: space-between; gap: 1rem }
small { color: var(--muted-foreground); text-align: center }

.swap { padding-inline-start: 0.75rem; color: var(--swap); font-size: 0.82rem }
.total { padding-top: 0.7rem; border-top: 2px dashed var(--line); font: 700 1.3rem var(--font-heading) }
