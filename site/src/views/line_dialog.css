h2 { outline: none }

h3 small {
  margin-inline-start: 0.5rem;
  color: var(--muted-foreground);
  font-size: 0.8rem;
  font-weight: 400;
}

.candidates { min-width: 0 }
.candidates :global(td) { height: 1.9rem; padding-block: 0.1rem }

.loss {
  display: grid;
  grid-template-columns: minmax(4rem, 12rem) 5rem 6rem;
  gap: 0.6rem;
  align-items: center;
}

.track { display: flex; height: 0.7rem }
.waste { background: var(--discarded) }
.trips { background: var(--fetched) }
.sum { font-variant-numeric: tabular-nums; text-align: end }
