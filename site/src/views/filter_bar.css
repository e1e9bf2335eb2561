.filters { display: flex; flex-wrap: wrap; gap: 0.5rem }
select { flex: 1 1 7rem; width: 0; max-width: 12rem }
