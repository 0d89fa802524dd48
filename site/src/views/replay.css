.turner { display: flex; align-items: center; gap: 0.5rem }

.turner span {
  min-width: 6.5rem;
  font-weight: 600;
  font-variant-numeric: tabular-nums;
  text-align: center;
}

.score { font-weight: 600 }
.pages { margin-top: 1rem }
.legend { margin: 0 }

.matrix {
  display: flex;
  padding: 3px;
  overflow-x: auto;
  --cell: 0.95rem;
  --exact: color-mix(in srgb, var(--muted-foreground) 16%, transparent);
}

.swatch.exact { background: color-mix(in srgb, var(--muted-foreground) 16%, transparent) }

.names, .pack {
  display: grid;
  grid-template-rows: 1.3rem;
  grid-auto-rows: var(--cell);
  align-content: start;
  gap: 2px;
}

.names {
  flex: none;
  width: 7.5rem;
  padding-block: 2px;
  color: var(--muted-foreground);
  font-size: 0.75rem;
  line-height: var(--cell);
}

.names > * {
  overflow: hidden;
  padding-inline-end: 0.4rem;
  text-overflow: ellipsis;
  white-space: nowrap;
}

.pack {
  flex: 1 0 0.4rem;
  grid-template-columns: 1fr;
  align-items: stretch;
  min-width: 0;
  max-width: 2rem;
  padding: 2px 0.5px;
  border-radius: 3px;
}

.pack:hover { outline: 1px solid var(--muted-foreground) }
.pack[aria-current=true] { position: relative; outline: 2px solid var(--foreground) }
.pack b { height: var(--cell); border-radius: 99px; box-shadow: inset 0 0 0 1px var(--border) }
.sufficient b { background: var(--core); box-shadow: none }
.pack i { border-radius: 1.5px; background: var(--exact) }
.pack [data-fate=discarded] { background: color-mix(in srgb, var(--discarded) 65%, transparent) }
.pack [data-fate=fetched] { background: var(--fetched) }

@media (width < 40rem) {
  .panel { padding-inline: 0.6rem }
}
