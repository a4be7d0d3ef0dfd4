.request {
  display: flex;
  flex-wrap: wrap;
  align-items: center;
  gap: 0.6rem;
  padding: 1rem 1.25rem;
  border: 1px solid color-mix(in srgb, var(--asked) 35%, transparent);
  border-radius: 0.9rem;
  background: color-mix(in srgb, var(--asked) 6%, var(--card));
}

.request > div { display: grid; flex: 1 1 22rem; gap: 0.3rem; overflow-wrap: anywhere }
.request > div > :global(*) { max-width: none; margin: 0 }
h3 { font-size: 1.15rem; color: var(--asked) }
q { font-style: italic }
