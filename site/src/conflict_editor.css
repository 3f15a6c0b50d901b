.conflict-editor { --gap: 0.75rem; padding-top: 1rem; border-top: 1px solid var(--border) }
.conflict { display: grid; grid-template-columns: 2rem minmax(0, 1fr) auto; gap: 0.25rem 0.5rem; align-items: baseline }
.conflict button { grid-area: 1 / -2; align-self: start }
.conflict > :nth-child(3) { grid-column: 1 }
select { width: 100%; text-overflow: ellipsis }

@media (min-width: 44rem) {
  .conflict { grid-template-columns: 1.5rem minmax(0, 1fr) auto minmax(0, 1fr) auto }
  .conflict > :nth-child(3) { grid-column: auto }
}
