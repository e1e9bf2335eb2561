section { margin-top: 1.5rem }
ul { display: grid; grid-template-columns: repeat(auto-fill, minmax(15.5rem, 1fr)); gap: 0.6rem; margin: 0.9rem 0 0; padding: 0 }

.miss {
  --table-size: 4.5rem;
  display: flex;
  align-items: center;
  gap: 0.75rem;
  margin: 0;
  padding: 0.6rem;
  border: 1px dashed var(--wood-edge);
  border-radius: 14px;
}

h3 { font-size: 1.05rem }
h3 :global(a) { color: inherit }
.reason { color: var(--muted-foreground); overflow-wrap: anywhere }
.reason, button { font-size: 0.82rem }
