.welcome {
  display: grid;
  gap: 2rem 5rem;
  align-content: center;
  max-width: 68rem;
  min-height: 100dvh;
  margin-inline: auto;
  padding: 2rem 1.25rem;
}
.name { font: 600 1.4rem var(--font-heading) }
h1 { font-size: clamp(1.9rem, 4vw, 2.9rem); line-height: 1.1 }

@media (min-width: 56rem) {
  .welcome { grid-template-columns: 1fr 24rem }
  .door { grid-row: span 2; align-self: center }
}

.steps { display: grid; gap: 1.25rem; max-width: 38rem; margin: 0; padding: 0; counter-reset: step }
.steps li { display: grid; grid-template-columns: 2.5rem 1fr; row-gap: 0.2rem; align-items: baseline }
.steps li::before {
  counter-increment: step;
  content: "§ " counter(step);
  grid-row: span 2;
  color: var(--primary-text);
  font: 600 1.15rem var(--font-heading);
}
.steps p { margin: 0; color: var(--muted-foreground) }
