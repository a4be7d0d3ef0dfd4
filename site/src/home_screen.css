section h2 { font: 600 1.4rem var(--font-heading); overflow-wrap: anywhere }
