.place { width: 62rem; max-width: 100vw; padding: clamp(0.75rem, 3vw, 1.75rem); background: var(--paper) }

header { --table-size: clamp(4.5rem, 14vw, 6.5rem); display: flex; align-items: center; gap: 1rem; margin-bottom: 1rem }
header div { flex: 1; display: grid; gap: 0.15rem }
header button { align-self: start }
h2 { font-size: clamp(1.5rem, 5vw, 2rem); line-height: 1.15 }
.service { font-weight: 600 }
.part { overflow-wrap: anywhere; margin: 0; padding-top: 0.25rem }

/* A part that scrolls by itself gets the room that's left, and is never taller than the window.
   That's the full menu, so the query is the one under which full_menu.css pins its names. */
@media screen and (width > 48rem) {
  .fitted, .fitted .part { display: flex; flex-direction: column }
  .fitted > :global([role=tablist]) { flex: none }
  .fitted .part { min-height: min(20rem, 100%) }
}
