.chart { display: grid; gap: 0.9rem; color: var(--muted-foreground); font-size: 0.8rem }
.x-title { margin-top: 0.4rem; text-align: end }
.plot { position: relative; height: 10rem; margin-inline: 3.5rem 1.75rem }
.plot > * { position: absolute }

svg { inset: 0; width: 100%; height: 100%; overflow: visible }

polyline {
  fill: none;
  stroke: var(--core);
  stroke-width: 2;
  stroke-linejoin: round;
  vector-effect: non-scaling-stroke;
}

small { font-size: 0.72rem; white-space: nowrap }
.y-tick { inset-inline: 0; border-top: 1px solid var(--border) }
.y-tick small { position: absolute; right: calc(100% + 0.5rem); translate: 0 -50% }
.x-tick { top: calc(100% + 0.2rem); translate: -50% }

.option, .marker {
  width: 1rem;
  min-width: 0;
  height: 1rem;
  min-height: 0;
  padding: 0;
  margin: -0.5rem;
  border-radius: 50%;
}

.option {
  border: 3px solid var(--core);
  background: var(--card);
  scale: 0.75;
  transform-origin: center;
}

.option:hover { background: var(--core) }

.marker { background: currentColor; transition: left 0.25s, top 0.25s }
.marker b { position: absolute; bottom: 100%; left: 50%; font-size: 0.8rem; translate: -50% }
.today { color: var(--muted-foreground) }
.new { color: var(--core) }
.new b { left: 100%; translate: 0 }

/* The new pack is drawn over the dots, but the mouse still reaches one that's under it. */
.new::after {
  content: "";
  position: absolute;
  inset: 0;
  z-index: 1;
  border-radius: inherit;
  background: inherit;
  box-shadow: 0 0 0 4px color-mix(in srgb, var(--core) 25%, transparent);
  pointer-events: none;
}
