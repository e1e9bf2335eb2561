section { display: grid; gap: 0.7rem; padding: 1.5rem 1.25rem 0 }
h2 { font-size: 1.1rem }
p { display: flex; gap: 0.7rem; color: var(--muted-foreground); font-size: 0.88rem }
p :global(svg) { flex: none; height: 1lh; color: var(--swap) }
