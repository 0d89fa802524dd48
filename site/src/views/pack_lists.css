.labels { display: grid; grid-template-columns: minmax(0, 3fr) minmax(0, 2fr); gap: 1rem }

.label {
  display: flex;
  flex-direction: column;
  overflow: hidden;
  border: 1px solid var(--side);
  border-radius: var(--radius);
  background: var(--card);
  break-inside: avoid;
}

.side-core { grid-row: span 2 }

.label header {
  display: flex;
  flex-wrap: wrap;
  align-items: baseline;
  justify-content: space-between;
  gap: 0 1rem;
  padding: 0.65rem 1rem;
  border-bottom: 1px dashed var(--side);
  background: color-mix(in srgb, var(--side) 11%, transparent);
  color: var(--side);
}

.total { font-weight: 600 }
ul { flex: 1; margin: 0; padding: 0.25rem 1rem; list-style: none }

li {
  display: flex;
  flex-wrap: wrap;
  align-items: center;
  gap: 0.1rem 0.6rem;
  margin: 0;
  padding-block: 0.4rem;
}

li + li { border-top: 1px solid var(--border) }
.side-core li { padding-block: 0.7rem }

.quantity {
  width: 2.2rem;
  color: var(--side);
  font-size: 1.1rem;
  font-weight: 700;
  text-align: end;
}

.what {
  display: flex;
  flex: 1 1 9rem;
  flex-wrap: wrap;
  align-items: baseline;
  gap: 0 0.6rem;
  overflow-wrap: anywhere;
}

.what b { font-weight: 600 }

.shelf-only, .fetches {
  margin: 0;
  padding: 0.5rem 1rem;
  border-top: 1px solid var(--border);
  color: var(--muted-foreground);
  font-size: 0.85rem;
}

.fetches p { margin: 0 }
.fetches ol { columns: 11rem; margin: 0.15rem 0 0; padding: 0; list-style: none }
.fetches li { padding: 0; border: 0; color: var(--foreground); overflow-wrap: anywhere }

@media screen and (width < 46rem) {
  .labels { grid-template-columns: minmax(0, 1fr) }
}

/* Entries move down at each page break. A grid, a flex box or a set of columns doesn't always grow
   to match, so on paper all that holds an entry is a plain block, and none of it is clipped. */
@media print {
  .report { display: block }
  .report > :global(* + *), .side-second { margin-top: 1rem }
  .labels { display: flow-root }
  .label { display: block; overflow: visible; overflow-wrap: anywhere }
  .label.side-core { float: left; width: calc(60% - 0.6rem) }
  .label:not(.side-core) { margin-left: calc(60% + 0.4rem) }
  .label header { border-radius: var(--radius) var(--radius) 0 0 }
  .label header, .fetches p { break-after: avoid }
  .label header, li { break-inside: avoid }
  .fetches ol { columns: auto }

  /* These two come first, and moving them on whole would leave a page with only its title. */
  .side-core, .side-first { break-inside: auto }
}
