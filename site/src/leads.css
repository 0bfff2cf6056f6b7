.leads { display: grid; margin: 0 -0.5rem; padding: 0; list-style: none }
.leads:empty { display: none }
li {
  display: flex;
  gap: 0.75rem;
  align-items: center;
  margin: 0;
  padding: 0.5rem;
  border-radius: var(--radius);
}
li.shown { background: var(--muted) }
li > div { display: grid; flex: 1; min-width: 0; justify-items: start }

.gain {
  display: grid;
  flex: none;
  min-width: 2.625rem;
  height: 2.625rem;
  place-items: center;
  border-radius: var(--radius);
  background: var(--warning-soft);
  color: var(--warning);
  font-size: 1.125rem;
  font-weight: 700;
}
.gain.nothing { background: var(--muted); color: var(--muted-foreground); font-weight: 500 }

.member { display: flex; flex-wrap: wrap; column-gap: 0.5rem; align-items: baseline }
