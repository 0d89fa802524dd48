.histogram { display: flex; width: 10rem }

.bin {
  display: grid;
  flex: 0 1 1.35rem;
  min-width: 0;
  grid-template-columns: minmax(0, 1fr);
  --bar: var(--fetched);
}

.covered { --bar: var(--core) }

.well {
  display: flex;
  align-items: end;
  height: 1.75rem;
  padding: 2px 8% 0;
  border-bottom: 1px solid var(--input);
}

.covered .well { background: color-mix(in srgb, var(--bar) 11%, transparent) }
.well i { flex: 1; border-radius: 2px 2px 0 0; background: var(--bar) }
.some { min-height: 2px }

small {
  height: 0.85rem;
  color: var(--muted-foreground);
  font-size: 0.65rem;
  line-height: 1.3;
  text-align: center;
  white-space: nowrap;
}
