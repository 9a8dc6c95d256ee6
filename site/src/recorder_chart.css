.chart {
  --contact: color-mix(in oklab, var(--primary-text) 22%, transparent);
  display: flow-root;
  margin-inline: 0;
  color: var(--muted-foreground);
  font-size: 0.75rem;
  font-variant-numeric: tabular-nums;
}

/* The margins hold the labels. */
.plot {
  position: relative;
  isolation: isolate;
  height: clamp(11rem, 20vw, var(--plot-height, 17rem));
  margin: 2.75rem 1.25rem 2.5rem 3.75rem;
}
.plot > * { position: absolute }
figcaption { --gap: 1rem; font-size: 0.8rem }
.contact-key { --desk: var(--contact) }

/* SVG counts down from the top, and gigabytes count up from the floor. */
svg { inset: 0; width: 100%; height: 100%; transform: scaleY(-1) }
polygon {
  fill: var(--desk);
  stroke: var(--background);
  stroke-width: 1;
  vector-effect: non-scaling-stroke;
}
polygon.faded { opacity: 0.35 }
polygon:hover { opacity: 1; filter: brightness(1.12) }

.pass { top: -0.3rem; bottom: 0; min-width: 2px; background: var(--contact) }
.pass.raised { top: -1.3rem }

/* One that held data back is striped, and shows through the bands that it failed to send. */
.held { --contact: repeating-linear-gradient(var(--foreground) 0 2px, transparent 2px 4px) }
.pass.held { z-index: 1; min-width: 3px; opacity: 0.6; pointer-events: none }
.held .station { color: var(--foreground); font-weight: 600; pointer-events: auto }
.station {
  position: absolute;
  bottom: 100%;
  left: 50%;
  translate: -50%;
  max-width: 5.5rem;
  overflow: hidden;
  text-overflow: ellipsis;
  white-space: nowrap;
  color: var(--primary-text);
}
.crowded .station { display: none }

.level, .riser, .overfull, .now { pointer-events: none }
.level {
  inset-inline: 0;
  border-top: 1px solid color-mix(in oklab, var(--foreground) 9%, transparent);
}
.level span {
  position: absolute;
  right: 100%;
  bottom: -0.6em;
  padding-right: 0.5rem;
  white-space: nowrap;
  line-height: 1.2;
}
.level.full {
  z-index: 1;
  text-shadow: 0 0 2px var(--background), 0 0 2px var(--background), 0 0 2px var(--background);
  border-top: 1.5px dashed var(--destructive);
  color: var(--destructive);
  font-weight: 600;
}
.level.full div { position: absolute; top: 0.2rem; right: 0 }
.riser { border-left: 1.5px dashed var(--destructive) }

/* Where the capacity changes, each step has its amount beside "Full", if there's room for that. */
.step { container-type: inline-size }
.level.step span { top: 0.2rem; right: 2.5em; bottom: auto; padding: 0; line-height: inherit }
.level.step div { right: 0.4em }
.level.step.low > * { top: auto; bottom: 0.2rem }
@container (width < 5.5rem) {
  .step:has(~ .step) > * { display: none }
}

.overfull {
  top: 0;
  background: repeating-linear-gradient(135deg, transparent 0 5px, color-mix(in oklab, var(--destructive) 28%, transparent) 5px 7px);
}

.tick { top: 100%; translate: -50% 0.4rem; white-space: nowrap }

/* Its label has a row of its own under the floor, where it can't cover any other. */
.now { inset-block: 0; border-left: 1.5px solid var(--foreground) }
.plot:has(.now) { margin-bottom: 3.25rem }
.plot:has(.now) .tick { margin-top: 0.85rem }
.now span {
  position: absolute;
  top: 100%;
  translate: -50%;
  padding: 0 0.4rem;
  border-radius: 1rem;
  background: var(--foreground);
  color: var(--background);
  white-space: nowrap;
}

@media (width < 44rem) {
  .station, .minor { display: none }
  .plot { margin-top: 1.75rem }
  .pass, .pass.raised { top: 0 }
}
