.welcome {
  display: grid; grid-template-columns: minmax(0, 34rem) 24rem; gap: 2rem 4.5rem; place-content: center;
  align-items: center; min-height: 100dvh; padding: 2rem 1rem;
}
.welcome h1 { font-size: clamp(1.75rem, 4vw, 2.5rem) }
.wordmark { display: flex; align-items: center; gap: .5rem; font-weight: 700; color: var(--primary-text) }
.lead { font-size: 1.0625rem; color: var(--muted-foreground) }
figure.card { margin-top: .75rem }
figcaption { --gap: .4rem }

.first-steps { display: grid; gap: 1.25rem; padding-inline-start: 1.25rem }
.first-steps li::marker { font-weight: 700; color: var(--primary-text) }
.first-steps p { margin-block: .15rem .5rem; color: var(--muted-foreground) }

@media (max-width: 56rem) {
  .welcome { grid-template-columns: minmax(0, 24rem) }
  .welcome figure { display: none }
}
