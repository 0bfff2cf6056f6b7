.first-steps {
  display: grid;
  gap: 1.25rem;
  grid-template-columns: repeat(auto-fit, minmax(14rem, 1fr));
  margin-bottom: 1.25rem;
  padding: 0;
  list-style: none;
  counter-reset: step;
}

li { justify-items: start; margin: 0; counter-increment: step }
h2::before { content: counter(step) ". "; color: var(--primary-text) }
