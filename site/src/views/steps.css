.steps { display: flex; gap: 0.3rem; margin: 0; padding: 0; list-style: none; counter-reset: step }

li {
  flex: auto;
  margin: 0;
  padding: 0.3rem 0.8rem;
  border-radius: 1rem;
  background: #ebdfc4;
  color: #5c4d50;
  counter-increment: step;
}

li::before { content: counter(step) ". "; font-weight: 700 }
li[aria-current="step"] { background: var(--ink); color: var(--card-paper) }
