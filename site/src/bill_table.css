/* On a phone, a row has its name and amount on one line, and its other figures on the next. */
@media (width < 40rem) {
  .items :global(tbody tr) { display: flex; flex-flow: row wrap; align-items: baseline; gap: 0.1rem 0.6rem }
  .items :global(tbody tr::after) { content: ""; order: 2; flex-basis: 100% }
  .items :global(tbody tr > *) { order: 3; flex: none; width: auto; min-width: 0; margin: 0; padding: 0 }
  .items :global(tbody tr > :first-child) { order: 0; flex: 1 1 0 }
  .items :global(tbody tr > :last-child) { order: 1 }

  /* The table puts each figure's label before it. */
  .items :global(tbody tr > ::before) { display: inline; float: none; margin: 0 0.3em 0 0; padding: 0 }
  .items :global(tbody tr > :is(:first-child, :last-child)::before) { display: none }
}
