.checkpoint { display: grid; grid-template-columns: 1.7fr 1fr 1fr 1.3fr auto; align-items: start; gap: 0.75rem }
.meal { display: grid; grid-template-columns: 2fr 1fr auto; align-items: start; gap: 0.75rem }
:is(.checkpoint, .meal) > :global(*) { min-width: 0 }
:is(.checkpoint, .meal) > button { align-self: end }

@media (width < 40rem) {
  .checkpoint { grid-template-columns: 1fr 1fr 1.6fr auto; gap: 0.5rem; padding-top: 0.75rem; border-top: 1px solid var(--border) }
  .checkpoint > :global(:first-child) { grid-column: 1 / -1 }
}
