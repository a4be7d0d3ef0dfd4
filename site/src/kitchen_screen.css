ul { margin: 0; padding: 0; list-style: none; overflow-wrap: anywhere }
li { margin: 0 }
.totals { display: flex; flex-wrap: wrap; gap: 0.25rem 1.25rem; max-width: none; padding: 0.6rem 0.8rem; border-radius: var(--radius); background: var(--muted) }
.dishes small { display: inline; white-space: nowrap }
.picker input { width: auto }

@media (width < 40rem) {
  .day :global(td:last-child) { flex-basis: 100% }
}

@media print {
  .picker { display: none }
  h2, .totals { break-after: avoid }
}
