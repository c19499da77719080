.sheet { padding: 0; overflow: clip; --when-width: 5rem; --gutter: 1rem }
.sheet:has(:global(.sortable)) { --gutter: 2.25rem }
.agenda { gap: 0; margin: 0; padding: 0; list-style: none }
.agenda > li { margin: 0 }

/* A row's handle is in the gutter of its topic, below any free time and pin. */
.agenda :global(.sortable-row) { display: grid; grid-template: "free" "pin" "topic" / minmax(0, 1fr); gap: 0; padding: 0; border: 0; border-radius: 0 }
.agenda :global(.sortable-handle) { grid-area: topic; place-self: start; z-index: 1; margin: 0.55rem 0.2rem; outline-offset: -3px }
.agenda :global(.sortable-row:has([data-started]) .sortable-handle) { visibility: hidden }
.entry { display: contents }
.entry > .free { grid-area: free }
.entry > .pin { grid-area: pin }
.entry > :global(.topic) { grid-area: topic }

@media (max-width: 36rem) { .sheet { --when-width: 4rem } }
@media print { .agenda :global(.sortable-handle) { display: none } }

/* A line between topics, for a pin, free time or the finish. */
.marker {
  display: grid;
  grid-template-columns: var(--when-width) 1fr;
  gap: 0.75rem;
  margin: 0;
  max-width: none;
  padding: 0.4rem 1rem;
  padding-inline-start: var(--gutter);
  border-bottom: 1px solid var(--border);
  font-size: 0.875rem;
}
.marker > span { display: flex; align-items: center; gap: 0.4rem }
.when { font-variant-numeric: tabular-nums }
.free { color: var(--muted-foreground); background: var(--hatching) }
.pin { color: var(--primary-text); font-weight: 600; background: color-mix(in oklab, var(--primary) 11%, var(--card)) }
.finish { border: 0; font-weight: 600; background: var(--muted) }
