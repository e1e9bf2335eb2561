section, ol { display: grid; grid-template-columns: minmax(0, 1fr); gap: 0.9rem }
ol { margin: 0; padding: 0; list-style: none }
.more { justify-self: center }

.best { position: relative; display: grid; padding-block: 0.6rem }
.best small { color: var(--muted-foreground) }
.best :is(a, span) { font: 700 1.25rem / 1.4 var(--font-heading); white-space: nowrap }
.best a::after { content: ""; position: absolute; inset: 0 }

@media (width >= 60rem) {
  .best { display: none }
}
