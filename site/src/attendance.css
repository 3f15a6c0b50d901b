.attendance { display: grid; gap: 0.75rem 2rem; padding: 0; list-style: none }
li { display: flex; gap: 0.75rem; align-items: center }
li > div { display: grid; justify-items: start; line-height: 1.35 }
li > button { flex: none; margin-inline-start: auto }

.vacant {
  display: grid;
  flex: none;
  place-items: center;
  width: 2rem;
  height: 2rem;
  border: 1px dashed var(--input);
  border-radius: 50%;
  color: var(--muted-foreground);
}

@media (min-width: 44rem), print {
  .attendance { grid-template-columns: repeat(3, 1fr) }
  li + li { padding-inline-start: 2rem; border-inline-start: 1px solid var(--border) }
}
