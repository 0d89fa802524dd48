@import "stet/look";

@palette { color: #0b7a70; gray: cool }

/* Each color means one thing throughout: a hospital, the core, or what became of a supply. */
:root {
  --radius: 10px;
  --first: light-dark(#2563c4, #8db9ff);
  --second: light-dark(#8e3cae, #dba4f0);
  --core: light-dark(#0b7a70, #63d3c3);
  --discarded: light-dark(#d99412, #e3ad45);
  --fetched: light-dark(#cf3b32, #ff8175);
  --paper: light-dark(#f1f5f4, #0d1415);
  --band: #0c3538;
  --band-muted: #a9c9c6;
  --band-line: #ffffff38;
  --gutter: max(1rem, (100vw - 78rem) / 2);
}

body { background: var(--paper) }

.band { display: grid; gap: 1.25rem; padding: 1.25rem var(--gutter) 1.5rem; background: var(--band); color: white }
.masthead { display: flex; flex-wrap: wrap; align-items: center; justify-content: space-between; gap: 0.75rem }
.masthead h1 { font-size: 1.4rem; letter-spacing: -0.01em }
.masthead hgroup p { margin: 0; color: var(--band-muted) }

main { padding: 1.5rem var(--gutter) 4rem }

.step-header { display: flex; flex-wrap: wrap; align-items: end; justify-content: space-between; gap: 0.75rem 2rem; margin-bottom: 1.25rem }
.step-header hgroup { flex: 1 1 26rem }
.step-header h2 { font-size: 1.25rem }
.step-header p { max-width: 52rem }

.side-first { --side: var(--first) }
.side-second { --side: var(--second) }
.hospital-name { color: var(--side); overflow-wrap: anywhere }
.essential { background: color-mix(in srgb, var(--core) 12%, transparent); color: var(--core); white-space: normal }

.wide-dialog { width: 46rem; max-width: calc(100vw - 2rem) }
.field-pair { display: grid; grid-template-columns: repeat(2, minmax(0, 1fr)); gap: 1rem }
.apart { margin-inline-end: auto }
.pasted { height: 9rem; field-sizing: fixed; font-family: ui-monospace, monospace; font-size: 0.85rem; white-space: pre }

.problems {
  margin: 0;
  padding: 0.6rem 0.9rem;
  border-radius: var(--radius);
  background: color-mix(in srgb, var(--fetched) 10%, transparent);
  color: var(--fetched);
  list-style: none;
  overflow-wrap: anywhere;
}
