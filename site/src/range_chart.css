/* chart_labels.stet goes by the chart's least size, and by the size of its labels. */
.chart { margin: 0; padding: 1.5rem 1.1rem 0 2.4rem; direction: ltr }
.chart > svg { display: block; width: 100%; height: 19rem }
svg { overflow: visible }

text { font-size: 0.75rem; fill: var(--muted-foreground); text-anchor: middle }
.tick { text-anchor: end }
.grid { stroke: var(--border); stroke-opacity: 0.7 }
.today { stroke: var(--muted-foreground) }

.unlimited { fill: var(--primary-text); fill-opacity: 0.08 }
.band { fill: var(--primary-text); fill-opacity: 0.22 }
.edge { stroke: var(--primary-text); stroke-width: 1.5 }
.projected .band { fill-opacity: 0.09 }
.projected .edge { stroke-dasharray: 5 4 }

/* The outline keeps a number readable where a line runs behind it. */
.bound, text.asked { font-size: 0.82rem; font-weight: 600; paint-order: stroke; stroke: var(--background); stroke-width: 3 }
.bound { fill: var(--primary-text) }
.minimum { fill: var(--billed) }
.asked { fill: var(--asked) }
.for-phone { visibility: hidden }

.count, .billed { fill: none; stroke-linejoin: round; vector-effect: non-scaling-stroke }
.count { stroke: var(--foreground); stroke-width: 2 }
.billed { stroke: var(--billed-line); stroke-width: 7 }
.count.ahead { stroke-dasharray: 2 5 }
.billed.ahead { stroke-opacity: 0.4 }
.count-dot { fill: var(--foreground) }
circle { stroke: var(--background); stroke-width: 2 }

figcaption { display: flex; flex-wrap: wrap; gap: 0.3rem 1.2rem; margin-top: 2.2rem; font-size: 0.8rem; color: var(--muted-foreground) }
figcaption span { display: inline-flex; align-items: center; gap: 0.4rem }
i { width: 1.1rem; height: 0.75rem }
.key-count { height: 2px; background: var(--foreground) }
.key-billed { height: 7px; background: var(--billed-line) }
.key-range { border-block: 1.5px solid var(--primary-text); background: color-mix(in srgb, var(--primary-text) 22%, transparent) }
.key-projected { border-block: 1.5px dashed var(--primary-text); background: color-mix(in srgb, var(--primary-text) 9%, transparent) }

@media (width < 40rem) {
  .chart > svg { height: 15rem }
  text { font-size: 0.68rem }
  .for-phone { visibility: visible }
  .for-desk { visibility: hidden }
}
