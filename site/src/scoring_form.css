[role=group] h3 { margin-block: 0.5rem }
.score { display: grid; grid-template-columns: minmax(0, 1fr) auto; gap: 0 1rem; align-items: center; padding-block: 0.35rem; border-top: 1px solid var(--parchment-edge) }
.score > span { grid-column: 1 / -1 }
.red-line { padding-block: 0.5rem; color: var(--muted-foreground); font-size: 0.85rem }
.red-line:has(:checked) { color: var(--destructive) }

.dial { display: grid; grid-template-columns: minmax(0, 1fr) 4rem; gap: 0.25rem 0.75rem; align-items: center }
.dial input { width: 100%; min-width: 0; text-align: end; font-variant-numeric: tabular-nums }
.dial > :global(:not(input, label)) { grid-column: 1 / -1; order: 1 }
.minimum [type=range] { grid-column: 1 / -1 }

@media (min-width: 36rem) {
  .score { grid-template-columns: 1fr 1fr auto }
  .score > span { grid-column: auto }
}

@media (min-width: 56rem) and (min-height: 44rem) {
  .minimum { position: sticky; top: calc(var(--look-bars) + 1rem) }
}
