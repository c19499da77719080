.topic {
  display: grid;
  grid-template-columns: var(--when-width) minmax(0, 1fr) 7.5rem 1.75rem;
  gap: 0.75rem;
  align-items: start;
  padding: 0.8rem 0.6rem;
  padding-inline-start: var(--gutter);
  border-bottom: 1px solid var(--border);
  --color: oklch(0.66 0.13 var(--hue));
}
.topic[aria-current] { background: color-mix(in oklab, var(--color) 16%, var(--card)) }
p, h3 { margin: 0 }
h3 { font: 600 1rem / 1.5 var(--font-sans) }
.when, .minutes { font-size: 1rem; line-height: 1.5; font-weight: 600; font-variant-numeric: tabular-nums }
.what { padding-inline-start: 0.75rem; border-inline-start: 4px solid var(--color) }
.owner, .asked { font-size: 0.8125rem; color: var(--muted-foreground) }
.note { margin-top: 0.25rem; font-size: 0.875rem; white-space: pre-line }
.share { text-align: end }

.gauge { position: relative; height: 6px; margin-block: 0.15rem; border-radius: 3px; overflow: clip; background: var(--border); print-color-adjust: exact }
.gauge > div { position: absolute; inset-block: 0; background: var(--color) }
.granted { opacity: 0.5 }

.what > .badge { margin-top: 0.25rem }
.done { color: var(--muted-foreground); background: color-mix(in oklab, var(--muted) 50%, var(--card)) }
.done .what { border-color: color-mix(in oklab, var(--color) 35%, var(--card)) }

.dropped .what { border-inline-start: 4px dotted var(--border); color: var(--muted-foreground) }
.dropped h3 { text-decoration: line-through; text-decoration-thickness: 1px }
.dropped :is(.when, .minutes) { color: var(--destructive); font-size: 0.875rem; line-height: 1.7 }

@media (max-width: 36rem) {
  .topic { grid-template: "when what options" ". share share" / var(--when-width) minmax(0, 1fr) 1.75rem; row-gap: 0.35rem }
  .when, .minutes { font-size: 0.875rem; line-height: 1.7 }
  .share { grid-area: share; display: flex; align-items: center; gap: 0.5rem; white-space: nowrap }
  .gauge { flex: 1 }
}
