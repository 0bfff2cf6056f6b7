/* The picture is laid out at full size and then scaled, since a tiny font would be laid out badly.
   tan(atan2(a, b)) is how CSS divides one length by another. */
.fit { container-type: inline-size; width: 100% }
.fit :global(.zoomable-frame) { min-height: 20rem }

.scaled {
  --full-width: calc(var(--width) * 15px);
  --shown-width: min(100cqw, var(--full-width));
  position: relative;
  width: var(--shown-width);
  aspect-ratio: var(--width) / var(--height);
}

.picture {
  position: absolute;
  top: 0;
  left: 0;
  width: var(--full-width);
  height: calc(var(--height) * 15px);
  font-size: 15px;
  scale: tan(atan2(var(--shown-width), var(--full-width)));
  transform-origin: 0 0;
}
.picture > svg { position: absolute; inset: 0; width: 100%; height: 100% }

.on { --ink: var(--success); --mark: var(--success-mark); --fill: var(--success-soft) }
.off { --ink: var(--muted-foreground); --mark: var(--input); --fill: var(--card) }
.gained { --ink: var(--warning); --mark: var(--warning-mark); --fill: var(--warning-soft) }
.lost, .shelter.off { --ink: var(--destructive); --mark: var(--destructive); --fill: var(--card) }
.lost { --fill: var(--destructive-soft) }

.edge {
  fill: none;
  stroke: var(--mark);
  stroke-width: 0.2;
  stroke-linecap: round;
  transition: stroke 0.2s, opacity 0.2s;
}
.edge.faded { opacity: 0.15 }
.edge.off { stroke-width: 0.1; stroke-dasharray: 0.25 0.3 }
.edge.gained { stroke-width: 0.3 }
.edge.lost { stroke-dasharray: 0.4 0.45 }

.node {
  position: absolute;
  display: grid;
  grid-template-columns: auto minmax(0, 1fr);
  column-gap: 0.55em;
  align-items: center;
  padding: 0.4em 0.65em;
  border: 0.1em solid var(--mark);
  border-radius: 0.45em;
  background: var(--fill);
  color: var(--foreground);
  line-height: 1.15;
  text-decoration: none;
  translate: 0 -50%;
  transition: background-color 0.2s, border-color 0.2s;
  print-color-adjust: exact;
}
.node:hover { box-shadow: 0 0 0 0.2em color-mix(in oklab, var(--mark) 35%, transparent) }
.node > :global(svg) { grid-row: span 2; width: 1.3em; height: 1.3em; color: var(--ink) }
.name {
  display: -webkit-box;
  overflow: hidden;
  font-weight: 600;
  -webkit-box-orient: vertical;
  -webkit-line-clamp: 2;
}
.state { color: var(--ink); font-size: 0.875em; white-space: nowrap }

/* Sites are rounded, so that they can be told from shelters at a glance. */
.site { border-radius: 2em }
.site.off { border-style: dashed }
.refused.off { --fill: var(--muted) }
.refused.off .name { color: var(--muted-foreground); text-decoration: line-through }
.headquarters {
  --ink: var(--primary-foreground);
  --mark: var(--primary);
  --fill: var(--primary);
  color: var(--ink);
}
