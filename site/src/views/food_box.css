.any-foods { display: grid; gap: 0.4rem }
.any-foods :global(.floating-panel > *) { max-width: 32rem }

/* No suggestion is lit unless Enter would add it. */
.idle :global([role=option]:not(:hover)) { background: none }
