hgroup { min-width: 0; overflow-wrap: anywhere }
.overview { display: flex; flex-wrap: wrap; align-items: start; gap: 2rem; margin-top: 1.75rem }
.overview > .entry { flex: 1 1 19rem }
.overview > .drawing { flex: 4 1 30rem; min-width: 0 }

/* The billed number stays in view as the screen scrolls, unless it would cover most of the window. */
@media (height >= 30rem) {
  .pinned { position: sticky; top: 3rem; z-index: 3; margin-top: 0; padding-top: 0.75rem; background: var(--background) }
}
