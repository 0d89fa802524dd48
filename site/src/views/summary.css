.summary {
  display: grid;
  grid-template-columns: minmax(0, 5fr) minmax(0, 8fr);
  gap: 1.5rem 2.5rem;
  align-items: center;
}

.waiting {
  grid-column: 1 / -1;
  padding: 1.25rem;
  border: 1px dashed var(--band-line);
  border-radius: var(--radius);
  color: var(--band-muted);
  text-align: center;
}

.figures { display: grid; grid-template-columns: repeat(4, minmax(0, 1fr)); gap: 1.5rem; margin: 0 }

.figure {
  container-type: inline-size;
  display: flex;
  flex-wrap: wrap;
  align-content: start;
  justify-content: space-between;
  gap: 0.15rem 0.5rem;
}

.figure dd { margin: 0; font-variant-numeric: tabular-nums }
.figure dt, .amount, .bars { width: 100% }
.figure dt, .was { color: var(--band-muted); font-size: 0.8rem; font-weight: 400 }

/* A long number shrinks to fit its column, on a line of the usual height. */
.amount {
  --size: 1.8rem;
  font-size: min(var(--size), 150cqi / var(--characters));
  font-weight: 650;
  letter-spacing: -0.02em;
  line-height: calc(1.15 * var(--size));
  white-space: nowrap;
}

.change { color: var(--band-muted); font-size: 0.8rem; font-weight: 600 }
.better { color: #7ee8b8 }
.worse { color: #ffb59e }

.bars { display: grid; gap: 3px; padding-block: 0.2rem }
.bars span { height: 5px; border-radius: 3px; transition: width 0.25s }
.after { background: #7fe0d2 }
.before { background: #ffffff45 }

.shares {
  display: flex;
  flex-wrap: wrap;
  gap: 0.25rem 1.5rem;
  margin: 0.5rem 0 0;
  padding: 0.4rem 0 0;
  border-top: 1px solid var(--band-line);
  font-size: 0.8rem;
  list-style: none;
}

.share { display: flex; flex: 1 1 auto; flex-wrap: wrap; gap: 0.1rem 0.4rem; margin: 0 }
.share b { color: var(--piece); font-weight: 600; overflow-wrap: anywhere }
.share small { color: var(--band-muted); font-size: inherit }

.flag {
  padding-inline: 0.45rem;
  border-radius: 99px;
  background: #ffb59e;
  color: var(--band);
  font-weight: 600;
}

.pack-picture { display: flex; gap: 0.5rem }

.tray {
  container-type: inline-size;
  display: grid;
  grid-template-rows: 1fr auto;
  flex: 1 1 0;
  gap: 0.4rem;
  min-width: 0;
  margin: 0;
}

.tray.core { flex-grow: 1.9; --piece: #7fe0d2 }
.first { --piece: #9cc4ff }
.second { --piece: #e2b0f5 }

/* A crowded tray makes its piles narrower, and gets no taller. At full size, a column takes 12
   units with its gap, and the gap between piles takes 3 more. */
.stacks {
  --rows: 1;
  --unit: min(1px, var(--rows) * (100cqi - 1.2rem) / max(1, 12 * var(--columns) + 3 * var(--piles)));
  display: flex;
  align-items: end;
  align-content: end;
  justify-content: center;
  gap: 5px calc(5 * var(--unit));
  min-width: 0;
  min-height: 4.9rem;
  padding: 0.5rem;
  border: 1px solid color-mix(in srgb, var(--piece) 45%, transparent);
  border-radius: 4px 4px 14px 14px;
  background: color-mix(in srgb, var(--piece) 10%, transparent);
}

/* A tall stack carries on in a second column. */
.pile {
  display: grid;
  grid-auto-flow: column;
  grid-template-rows: repeat(5, 10px);
  grid-auto-columns: minmax(0, calc(10 * var(--unit)));
  gap: 2px calc(2 * var(--unit));
  max-width: 100%;
  scale: 1 -1;
}

.pile i { border-radius: 2.5px; background: var(--piece) }
.pile:hover i { background: white }

figcaption {
  display: grid;
  color: var(--band-muted);
  font-size: 0.8rem;
  line-height: 1.3;
  text-align: center;
}

figcaption b {
  overflow: hidden;
  color: var(--piece);
  font-weight: 600;
  text-overflow: ellipsis;
  white-space: nowrap;
}

/* Here the band may stay over the page, so a long name is cut short to keep its share on a line. */
@media (width >= 64rem) {
  .share { flex-wrap: nowrap; min-width: 0; white-space: nowrap }
  .share b { overflow: hidden; text-overflow: ellipsis }
}

@media (width < 64rem) {
  .summary { grid-template-columns: minmax(0, 1fr) }
}

@media (width < 40rem) {
  .figures { grid-template-columns: repeat(2, minmax(0, 1fr)); gap: 1rem 1.25rem }
  .amount { --size: 1.45rem }
  .tray.core { flex-grow: 1.4 }
  .stacks { --rows: 2; flex-wrap: wrap }
}
