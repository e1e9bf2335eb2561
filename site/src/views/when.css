section, .controls { display: flex; flex-wrap: wrap; align-items: center; gap: 0.5rem }
header { flex: 1 0 100%; display: flex; flex-wrap: wrap; align-items: baseline; column-gap: 0.75rem }

.controls { flex: 1 }
.segmented { flex: 1 1 19rem; display: flex }
.segmented button { flex: 1; min-width: 0; padding-inline: 0 }
.segmented [aria-pressed="true"] { background: var(--primary); color: var(--primary-foreground) }
select { width: 8rem }
