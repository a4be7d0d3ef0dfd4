@import "stet/look";

/* Bay leaf and linen, with copper kept for whatever is billed. */
@palette { color: #3d6b47; gray: warm }

:root {
  --font-heading: "Iowan Old Style", "Palatino Linotype", Palatino, Georgia, serif;
  --billed: light-dark(#9a4a14, #f0a868);
  --asked: light-dark(#6a3d8f, #cfa9f0);
  --billed-line: light-dark(#efb071, #b06a2c);
  --billed-wash: light-dark(#fbf1e4, #33251a);
}

h1 { font-size: 1.9rem; overflow-wrap: anywhere }
.brand, .wordmark { font-family: var(--font-heading) }

.billed-extra { color: var(--billed) }
.badge.asking { color: var(--asked); background: color-mix(in srgb, var(--asked) 12%, transparent) }

.long-form { width: 100%; max-width: 46rem; margin-inline: auto }
.fields { display: grid; grid-template-columns: repeat(auto-fit, minmax(11rem, 1fr)); align-items: start; gap: 1rem }

.doorway { max-width: 28rem; padding-top: 10vh }
.doorway > hgroup { text-align: center }
.doorway .wordmark {
  display: flex;
  align-items: center;
  justify-content: center;
  gap: 0.6rem;
  font-size: 2.2rem;
  color: var(--primary-text);
}

.sign-in { width: 100%; max-width: 24rem; margin-inline: auto }
.signed-out { visibility: hidden }
.sign-in-again { width: 26rem; border: 0; background: none; box-shadow: none }
.sign-in-again[open] { display: grid; gap: 1rem }
.sign-in-again > .row { order: -1 }
.sign-in-again::backdrop { background: var(--background) }

/* The look leaves the nav off a printout, but not the rest of the bar. */
@media print {
  .shell:has(.day) > header { display: none }
}
