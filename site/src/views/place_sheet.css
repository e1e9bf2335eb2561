.place { width: 62rem; max-width: 100vw; padding: clamp(0.75rem, 3vw, 1.75rem); background: var(--paper) }

header { --table-size: clamp(4.5rem, 14vw, 6.5rem); display: flex; align-items: center; gap: 1rem; margin-bottom: 1rem }
header div { flex: 1; display: grid; gap: 0.15rem }
header button { align-self: start }
h2 { font-size: clamp(1.5rem, 5vw, 2rem); line-height: 1.15 }
.service { font-weight: 600 }
.part { overflow-wrap: anywhere; margin: 0; padding-top: 0.25rem }

/* The full menu scrolls by itself in the room that's left, and is never taller than the window. */
@media screen and (width > 48rem) {
  .place:has(:global(.menu)), .part:has(:global(.menu)) { display: flex; flex-direction: column }
  .place > :global([role=tablist]) { flex: none }
  .part:has(:global(.menu)) { min-height: min(20rem, 100%) }
}
