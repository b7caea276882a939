.method { display: flex; flex-wrap: wrap; align-items: center; gap: 0.4rem 0.75rem }
