.matter { display: grid; padding-block: 0.25rem; white-space: normal }
.matter a { font: 600 1.1rem var(--font-heading) }

@media (width > 48rem) { .matter { min-width: 6rem; overflow-wrap: anywhere } }
