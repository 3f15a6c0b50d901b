.verdict { display: flex; gap: 1rem; align-items: start }

.emblem { display: grid; flex: none; place-items: center; width: 3.25rem; height: 3.25rem; border-radius: 50%; background: var(--secondary) }
.emblem :global(svg) { width: 1.5rem; height: 1.5rem }
.emblem.proposed { background: var(--primary); color: var(--primary-foreground) }
.emblem.agreed { background: var(--wax); color: #fff; outline: 1px solid #fff6; outline-offset: -5px }

blockquote { margin: 0; padding: 0.25rem 1rem; border-inline-start: 3px solid var(--primary-text); color: var(--foreground) }
blockquote p { margin: 0; font: italic 1.1rem / 1.4 var(--font-heading) }
blockquote small { display: block; margin: 0 }

@media print {
  .emblem { display: none }
}
