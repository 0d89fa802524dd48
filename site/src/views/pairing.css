.board { display: grid; gap: 0.75rem; --middle: 3.5rem }

.sides {
  display: grid;
  grid-template-columns: repeat(2, minmax(0, 1fr));
  gap: var(--middle);
  align-items: start;
}

ul { display: grid; gap: 0.4rem; margin: 0; padding: 0; list-style: none; outline: none }

h4 { margin: 0.5rem 0 0; font-size: 0.95rem }

h4 small {
  margin-inline-start: 0.4rem;
  color: var(--muted-foreground);
  font-size: 0.85rem;
  font-weight: 400;
}

.pack-heading {
  display: flex;
  flex-wrap: wrap;
  align-items: center;
  justify-content: space-between;
  gap: 0.5rem;
  padding-bottom: 0.6rem;
  border-bottom: 3px solid var(--side);
}

.product {
  display: flex;
  align-items: center;
  gap: 0.6rem;
  min-height: 2.9rem;
  padding: 0.35rem 0.5rem;
  border: 1px solid var(--border);
  border-radius: var(--radius);
  background: var(--card);
}

.held { border-color: var(--side); box-shadow: 0 0 0 2px var(--side) }
.offered { border: 1px dashed var(--side) }
.replaced { background: transparent }
.replaced b { color: var(--muted-foreground); font-weight: 450 }

.packed {
  flex: none;
  width: 2.5rem;
  padding-block: 0.2rem;
  border-radius: 6px;
  background: color-mix(in srgb, var(--side) 12%, transparent);
  color: var(--side);
  font-weight: 650;
  font-variant-numeric: tabular-nums;
  text-align: center;
}

.about {
  display: flex;
  flex: 1;
  flex-wrap: wrap;
  align-items: center;
  gap: 0 0.6rem;
  min-width: 0;
  overflow-wrap: anywhere;
}

.about b { font-weight: 600 }

.standard {
  display: flex;
  align-items: center;
  gap: 0.4rem;
  color: var(--muted-foreground);
  font-size: 0.85rem;
  font-weight: 400;
}

.standard:has(:checked) { color: var(--core); font-weight: 600 }

.nothing {
  padding: 0.75rem;
  border: 1px dashed var(--input);
  border-radius: var(--radius);
  color: var(--muted-foreground);
  text-align: center;
}

.pair { display: grid; grid-template-columns: minmax(0, 1fr) var(--middle) minmax(0, 1fr) }

/* This is the thread that ties a pair together, behind its button. */
.pair::before {
  content: "";
  grid-area: 1 / 2;
  align-self: center;
  border-top: 2px solid var(--core);
}

.knot {
  grid-area: 1 / 2;
  place-self: center;
  width: 1.9rem;
  min-width: 0;
  height: 1.9rem;
  min-height: 0;
  padding: 0;
  border: 2px solid var(--core);
  border-radius: 50%;
  background: var(--card);
  color: var(--core);
}

.knot:hover { border-color: var(--fetched); color: var(--fetched) }
.pair > :first-child { grid-area: 1 / 1 }
.pair > :last-child { grid-area: 1 / 3 }

@media (width < 46rem) {
  .board { --middle: 1.9rem }
  .product { flex-wrap: wrap; align-content: space-between; gap: 0.35rem; font-size: 0.9rem }
  .packed { width: 2.1rem }
  .about { display: contents }
  .about b { flex: 1 1 calc(100% - 2.6rem) }
  .about .muted { width: 100% }
  .standard { flex: 1 0 auto }
  h4 small { display: block; margin: 0 }
}
