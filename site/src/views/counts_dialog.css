.column-choices {
  display: grid;
  grid-template-columns: repeat(auto-fill, minmax(9.5rem, 1fr));
  gap: 0.5rem 0.75rem;
}

.column-choices:empty { display: none }
.column-choices label { gap: 0.15rem; min-width: 0; font-size: 0.8rem }
.column-choices span { overflow: hidden; text-overflow: ellipsis; white-space: nowrap }
.column-choices select { width: 100%; min-width: 0 }

.ignored select {
  border-style: dashed;
  background-color: color-mix(in srgb, var(--discarded) 14%, transparent);
}
