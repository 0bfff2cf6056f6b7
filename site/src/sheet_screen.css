#outcome { max-width: none; overflow-wrap: anywhere }

.visit { margin-bottom: 1rem }
dl { display: grid; grid-template-columns: 6rem minmax(0, 1fr); gap: 0.375rem 1rem; margin: 0 }
dt { grid-column: 1; margin: 0; color: var(--muted-foreground); font-weight: 400 }
dd { grid-column: 2; margin: 0 }
