.tally {
  display: grid;
  grid-auto-flow: column;
  grid-auto-columns: 1fr;
  grid-template-columns: 1.35fr;
  gap: 0;
  overflow: hidden;
  border: 1px solid var(--border);
  border-radius: 0.9rem;
  background: var(--card);
  box-shadow: 0 4px 16px -8px rgb(0 0 0 / 0.18);
}

.tally > div { display: block; padding: 0.8rem 1.25rem }
.tally > div + div { border-inline-start: 1px solid var(--border) }
dt, dd { margin: 0; font-size: 0.82rem; color: var(--muted-foreground) }
.figure { font: 600 1.85rem / 1.3 var(--font-heading); color: var(--foreground) }
.billed { background: var(--billed-wash) }
.billed dt, .billed dd { color: var(--billed) }

@media (width < 60rem) {
  .tally > div { padding: 0.6rem 0.8rem }
  .figure { font-size: 1.35rem }
  dt, dd:not(.figure) { font-size: 0.75rem }
}

@media (width < 40rem) {
  .tally { grid-auto-flow: row; grid-template-columns: 1.2fr 1fr }
  .tally > .range { border-inline-start: 0 }
  .tally > :is(.range, .next) { padding-block: 0.35rem; border-top: 1px solid var(--border) }
  :is(.range, .next) .figure { font-size: 1.1rem }
  :is(.range, .next) dd:not(.figure) { display: none }
}
