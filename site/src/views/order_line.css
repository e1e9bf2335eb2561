.order { display: grid; grid-template-columns: 1fr auto; column-gap: 1rem }

.swaps { grid-column: 1; display: flex; gap: 0.35rem; color: var(--swap); font-size: 0.82rem }
.swaps :global(svg) { flex: none; width: 0.85rem; height: 1lh }

.favorite :global(svg) { width: 0.75rem; height: 0.75rem; fill: currentColor }
