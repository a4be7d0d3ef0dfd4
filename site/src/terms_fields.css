.checkpoint { display: grid; grid-template-columns: 1.7fr 1fr 1fr 1.3fr auto; align-items: start; gap: 0.75rem }
.checkpoint > :global(*) { min-width: 0 }
.checkpoint > button { align-self: end }

@media (width < 40rem) {
  .checkpoint { grid-template-columns: 1fr 1fr 1.6fr auto; gap: 0.5rem; padding-top: 0.75rem; border-top: 1px solid var(--border) }
  .checkpoint > :global(:first-child) { grid-column: 1 / -1 }
}
