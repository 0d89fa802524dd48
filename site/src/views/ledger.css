.ledger { display: grid; grid-template-columns: minmax(0, 1fr); gap: 0.25rem }
.ledger :global(td) { height: 2rem; padding-block: 0.15rem }

.verdict {
  display: flex;
  flex-wrap: wrap;
  justify-content: space-between;
  gap: 0 1rem;
  margin: 0;
  padding: 0.55rem 0.75rem;
  border-radius: var(--radius);
  background: color-mix(in srgb, var(--tone) 10%, transparent);
  --tone: var(--core);
}

.short { --tone: var(--fetched) }
.verdict b { color: var(--tone) }
.zero { color: var(--muted-foreground) }

.pieces { display: flex; flex-wrap: wrap; gap: 2px; width: 7.5rem }
.pieces i { width: 0.55rem; height: 0.55rem; border-radius: 2px }
.used { background: var(--core) }
.fetched { background: var(--fetched) }
.discarded { box-shadow: inset 0 0 0 2px var(--discarded) }

@media (width < 40rem) {
  .ledger :global(:is(th, td):nth-child(2)) { display: none }
  .ledger :global(:is(th, td)) { min-width: 0; padding-inline: 0.15rem; font-size: 0.75rem }
}
