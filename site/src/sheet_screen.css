#outcome { max-width: none; overflow-wrap: anywhere }

.visit { margin-bottom: 1rem; break-inside: avoid }
dl {
  display: grid;
  gap: 0.375rem 0.75rem;
  grid-template-columns: 5rem minmax(0, 1fr);
  align-items: baseline;
  margin: 0;
}
dt { grid-column: 1; margin: 0; color: var(--muted-foreground); font-weight: 400 }
dd { grid-column: 2; margin: 0 }

@media print {
  button { display: none }
  .visit:last-child { margin-bottom: 0 }
}
