section, ol { display: grid; grid-template-columns: minmax(0, 1fr); gap: 0.9rem }
ol { margin: 0; padding: 0; list-style: none }
.more { justify-self: center }
