.toolbar { --gap: 0.25rem; background: none }
.toolbar > :global(button) { color: white }
.toolbar > :global(button:disabled) { opacity: 0.4 }
.notice { margin: 0; padding-block: 0.4rem; font-size: 0.85rem }
.notice:not(.warning) { color: var(--muted-foreground) }
.notice button { font-size: inherit }

@media (width < 40rem) {
  .toolbar { --gap: 0 }
  .toolbar > :global(button:not(.icon)) { padding-inline: 0.45rem; font-size: 0.85rem }
}
