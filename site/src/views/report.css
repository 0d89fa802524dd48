.panel :global(td) { height: 2.2rem; padding-block: 0.2rem }
.year :global(tr:has(.grand)) { --row-background: color-mix(in srgb, var(--core) 10%, var(--card)) }
.grand { font-weight: 700 }

@media print {
  .panel :global(th:not(:first-child)) { text-align: end }
}
