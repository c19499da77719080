.timeline { position: relative; print-color-adjust: exact }
.timeline:has(.tack) { margin-top: 0.75rem }

.track { position: relative; height: 2.75rem; border-radius: var(--radius); overflow: clip; background: var(--hatching), var(--card); box-shadow: inset 0 0 0 1px var(--border) }
.compact .track { height: 0.75rem }

.block {
  position: absolute;
  inset-block: 0;
  display: flex;
  align-items: center;
  container-type: inline-size;
  background: color-mix(in oklab, oklch(0.66 0.15 var(--hue)) 42%, var(--card));
  box-shadow: inset -2px 0 var(--card), inset 0 -4px oklch(0.66 0.13 var(--hue));
}
.compact .block { background: oklch(0.66 0.13 var(--hue)) }
.block.done { color: var(--muted-foreground); background: color-mix(in oklab, oklch(0.66 0.15 var(--hue)) 20%, var(--muted)) }
.block > span { padding-inline: 0.5rem; overflow: hidden; font-size: 0.8125rem; font-weight: 600; text-overflow: ellipsis; white-space: nowrap }

@container (max-width: 3.25rem) { .block > span { display: none } }

.tack, .needle { position: absolute; inset-block: -0.3rem; width: 2px; margin-left: -2px; background: var(--primary-text) }
.tack > span { position: absolute; bottom: 100%; left: 1px; display: flex; translate: -50% 15%; color: var(--primary-text) }
.needle { width: 3px; border-radius: 2px; background: var(--foreground) }
