.headline { display: flex; flex-wrap: wrap; gap: 1rem 3rem; align-items: end }
.headline > div { display: grid; flex: 1 1 20rem; gap: 0.25rem }

/* A bar for each shelter, which is lit if it's connected. */
.signal { display: flex; gap: 2px; max-width: 34rem; margin-top: 0.375rem }
.signal span { flex: 1; height: 0.5rem; border-radius: 2px; background: var(--accent) }
.signal .on { background: var(--success-mark) }

.figures { display: flex; gap: 2rem; margin: 0 }
.figures dt { color: var(--muted-foreground); font-size: 0.8125rem }
.figures dd { margin: 0; font-size: 1.5rem; font-weight: 650 }

.board { margin-bottom: 1.25rem }
.board, .halves {
  display: grid;
  gap: 1.25rem;
  grid-template-columns: minmax(0, 1fr);
  align-items: start;
}

@media (min-width: 60rem) {
  .board { grid-template-columns: 21rem minmax(0, 1fr) }
  .halves { grid-template-columns: repeat(2, minmax(0, 1fr)) }
}
