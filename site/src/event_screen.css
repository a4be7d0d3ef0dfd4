.overview { display: flex; flex-wrap: wrap; align-items: start; gap: 2rem; margin-top: 1.75rem }
.overview > .entry { flex: 1 1 19rem }
.overview > .drawing { flex: 4 1 30rem; min-width: 0 }
