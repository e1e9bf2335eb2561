.filters { display: flex; flex-wrap: wrap; gap: 0.5rem }
select { flex: 1 1 auto; width: auto; max-width: 12rem }
