.line-name { display: flex; flex-wrap: wrap; align-items: center; gap: 0 0.5rem }

.line-name button {
  color: inherit;
  text-align: start;
  text-decoration: underline dotted var(--muted-foreground);
  white-space: normal;
}

/* The note has room from the start, so that a button doesn't move from under the pointer. */
.cost-cell { min-width: 10.75rem }
.override-cost { color: var(--muted-foreground) }
.override-cost button { font-size: inherit }

@media (width < 72rem) {
  .cost-cell { width: 5.5rem; min-width: 0; white-space: normal; display: inline-block }
}
