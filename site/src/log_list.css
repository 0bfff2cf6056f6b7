/* A timeline, with a dot for each entry in the color of its answer. */
.log { display: grid; margin: 0; padding: 0; list-style: none }
.log:empty { display: none }
li {
  --dot: var(--warning);
  position: relative;
  display: grid;
  gap: 0.125rem;
  margin: 0;
  padding: 0 0 0.875rem 1.375rem;
}
li::before, li:not(:last-child)::after { content: ""; position: absolute }
li::before {
  inset: 0.4rem auto auto 0;
  width: 0.625rem;
  height: 0.625rem;
  border-radius: 50%;
  background: var(--dot);
}
li::after { inset: 1.25rem auto -0.2rem 0.28rem; width: 1px; background: var(--border) }
li:last-child { padding-bottom: 0 }

.log-yes { --dot: var(--primary) }
.log-confirmation { --dot: var(--success) }
.log-no, .log-withdrawal { --dot: var(--destructive) }

.effect { font-size: 0.875rem; font-weight: 600 }
.notes {
  margin-block: 0.25rem;
  padding: 0.5rem 0.75rem;
  border-radius: var(--radius);
  background: var(--muted);
}
