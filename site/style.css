@import "stet/look";

@palette { color: #0b7a70; gray: cool }

/* Each color means one thing throughout: a hospital, the core, or what became of a supply. */
:root {
  --radius: 10px;
  --first: light-dark(#2563c4, #8db9ff);
  --second: light-dark(#8e3cae, #dba4f0);
  --core: light-dark(#0b7a70, #63d3c3);
  --discarded: light-dark(#d99412, #e3ad45);
  --fetched: light-dark(#cf3b32, #ff8175);
  --paper: light-dark(#f1f5f4, #0d1415);
  --band: #0c3538;
  --band-muted: #a9c9c6;
  --band-line: #ffffff38;
  --gutter: max(1rem, (100vw - 78rem) / 2);
}

html, body { background: var(--paper) }

.masthead, .band { padding: 0.9rem var(--gutter); background: var(--band); color: white }

.masthead {
  display: flex;
  flex-wrap: wrap;
  align-items: center;
  justify-content: space-between;
  gap: 0.5rem 1rem;
  padding-block: 1.1rem 0.25rem;
}

.masthead h1 { font-size: 1.4rem; letter-spacing: -0.01em }
.masthead hgroup p { margin: 0; color: var(--band-muted) }

.steps {
  display: flex;
  flex-wrap: wrap;
  align-items: center;
  justify-content: space-between;
  gap: 0 2rem;
  padding-inline: var(--gutter);
  border-bottom: 1px solid var(--border);
  background: var(--card);
}

/* If a font is too wide for one row, the steps take two rather than scroll out of sight. */
.steps [role=tablist] {
  flex-wrap: wrap;
  gap: 0 2rem;
  max-width: 100%;
  border: 0;
  box-shadow: none;
  counter-reset: step;
}

.steps [role=tab] { gap: 0.5rem; min-height: 3rem; font-size: 0.95rem; font-weight: 600 }

.steps [role=tab]::before {
  content: counter(step) / "";
  counter-increment: step;
  width: 1.4rem;
  border-radius: 50%;
  background: var(--muted);
  font-size: 0.75rem;
  line-height: 1.4rem;
  text-align: center;
}

.steps [aria-selected=true]::before { background: var(--primary); color: var(--primary-foreground) }

/* Where there's room, the forecast stays in view while lines are changed further down. It
   never takes more than a third of the window, and the band would scroll rather than grow. */
@media (width >= 64rem) and (height >= 48rem) {
  html { scroll-padding-top: 33.4vh }

  .dashboard {
    position: sticky;
    top: 0;
    z-index: 5;
    display: flex;
    flex-direction: column;
    max-height: 33.3vh;
  }

  .band { overflow-y: auto }
}

@media (width < 40rem) {
  .steps [role=tablist] { flex: auto; justify-content: space-between; gap: 0 0.5rem }
  .steps [role=tab] { font-size: 0.85rem }
  .steps [role=tab]::before { display: none }
}

.onward { margin-top: 1.5rem; text-align: end }

main { padding: 1.5rem var(--gutter) 4rem }

.step-header {
  display: flex;
  flex-wrap: wrap;
  align-items: end;
  justify-content: space-between;
  gap: 0.75rem 2rem;
  margin-bottom: 1.25rem;
}

/* A warning can appear above the lines. The page then holds them still, under the pointer. */
.step-header, .targets, .weighing { overflow-anchor: none }

.step-header hgroup { flex: 1 1 26rem }
.step-header h2 { font-size: 1.25rem }
.step-header p { max-width: 60rem }

/* A plain button's gray is lost against the paper. */
.step-header .row > button:not(.primary), .turner button, .pack-heading button {
  background: var(--card);
  box-shadow: inset 0 0 0 1px var(--border);
}

.side-first { --side: var(--first) }
.side-second { --side: var(--second) }
.side-core { --side: var(--core) }
.hospital-name { color: var(--side); overflow-wrap: anywhere }
.essential { background: color-mix(in srgb, var(--core) 12%, transparent); color: var(--core) }
.for-target { border: 1px solid; background: none; color: var(--foreground) }

.wide-dialog { width: 46rem; max-width: calc(100vw - 2rem) }
.field-pair { display: grid; grid-template-columns: repeat(2, minmax(0, 1fr)); gap: 1rem }
.apart { margin-inline-end: auto }

.pasted {
  height: 9rem;
  field-sizing: fixed;
  font-family: ui-monospace, monospace;
  font-size: 0.85rem;
  white-space: pre;
}

.problems {
  margin: 0;
  padding: 0.6rem 0.9rem;
  border-radius: var(--radius);
  background: color-mix(in srgb, var(--fetched) 10%, transparent);
  color: var(--fetched);
  list-style: none;
  overflow-wrap: anywhere;
}

.caution {
  padding: 0.6rem 0.9rem;
  border: 1px solid var(--discarded);
  border-radius: var(--radius);
  background: color-mix(in srgb, var(--discarded) 11%, var(--card));
  overflow-wrap: anywhere;
}

.caution ul { margin: 0; padding: 0; font-weight: 600; list-style: none }
.caution p { margin: 0.25rem 0 0 }
.removals li + li { margin-top: 0.3rem }

.halves {
  display: grid;
  grid-template-columns: repeat(auto-fit, minmax(min(100%, 34rem), 1fr));
  gap: 1.25rem;
  align-items: start;
}

.panel {
  display: grid;
  grid-template-columns: minmax(0, 1fr);
  align-content: start;
  gap: 0.75rem;
  padding: 1rem 1.1rem;
  border: 1px solid var(--border);
  border-radius: var(--radius);
  background: var(--card);
}

.panel > header {
  display: flex;
  flex-wrap: wrap;
  align-items: center;
  justify-content: space-between;
  gap: 0.5rem 1rem;
}

h3 { margin: 0; font-size: 1.05rem }
hgroup h3 + p { margin: 0; font-size: 0.9rem }
.panel tr { --row-background: var(--card) }

.panel tr:has(.overridden) {
  --row-background: color-mix(in srgb, var(--discarded) 11%, var(--card));
}

/* A plain heading may hold a hospital's whole name. */
.panel th:not(:has(button)) { white-space: normal }

td b { font-weight: 600 }
.note { display: block; font-size: 0.78rem; font-weight: 400 }

/* On a narrower screen a row may be a card, whose labels sit in this padding. */
@media (width > 48rem) {
  .panel :is(th, td) { padding-inline: 0.5rem }
}

.legend {
  display: flex;
  flex-wrap: wrap;
  gap: 0.25rem 1.25rem;
  margin: 0.75rem 0 0;
  color: var(--muted-foreground);
  font-size: 0.85rem;
}

.swatch {
  display: inline-block;
  width: 0.7rem;
  height: 0.7rem;
  margin-inline-end: 0.35rem;
  border-radius: 3px;
}

.swatch.core { background: var(--core) }
.swatch.fetched { background: var(--fetched) }
.swatch.discarded { background: var(--discarded) }

@media print {
  :root { --gutter: 0 }
  html, body { background: none }
  .masthead, .dashboard, .onward, .step-header .row { display: none }
  main { padding: 0 }
  .panel { break-inside: avoid }
}
