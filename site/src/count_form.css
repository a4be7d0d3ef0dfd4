.stepper { display: grid; grid-template-columns: auto 1fr auto; align-items: start; gap: 0.5rem }
.stepper button { width: 3.5rem; height: 3.5rem }
.stepper input { width: 100%; height: 3.5rem; text-align: center; font: 600 1.9rem var(--font-heading) }
button.primary { width: 100% }

/* It has room for its longest wording, so the button below doesn't move as a number is typed. */
.effect { min-height: calc(4lh + 1.2rem); padding: 0.6rem 0.8rem; border-radius: var(--radius); background: var(--muted); align-content: center; overflow-wrap: anywhere }
.effect.outside { background: var(--billed-wash); color: var(--billed) }

.choice { display: grid; grid-template-columns: 1fr 5.5rem; align-items: center; gap: 0.75rem; overflow-wrap: anywhere }
.choice small { display: block; font-weight: normal; color: var(--muted-foreground) }
.choice :is(input, output) { width: 100%; text-align: center }
