form { max-width: none }
.clause-fields { display: grid; flex: 1; gap: 0.75rem 2rem; padding: 0.5rem }
.clause-fields .stack { --gap: 0.5rem; align-content: start }
.clause-fields .stack > button { width: fit-content }
.option { display: grid; grid-template-columns: 1fr auto; gap: 0.25rem; align-items: start }
.option textarea { width: 100%; min-height: 0; resize: none }

@media (min-width: 44rem) {
  .clause-fields { grid-template-columns: 1fr 2fr }
}
