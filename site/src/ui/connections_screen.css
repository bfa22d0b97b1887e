.panel { display: inline-flex; align-items: center; gap: 0.45rem }
.connections :global(td.wrap) { overflow-wrap: anywhere }
.connections :global(.tick) { width: 2.25rem; min-width: 0 }
.connections :global(tr:has(.tick :checked)) { --row-background: color-mix(in oklab, var(--primary) 14%, var(--background)) }

@media screen and (width >= 48rem) {
  .connections { max-height: calc(100dvh - 17.5rem) }
}

/* On a card the box goes before the control's name, and the heading's box before "Sort by". */
@media screen and (width < 48rem) {
  .connections :global(.tick) { display: block; flex: none; width: 1rem; padding: 0; border: 0 }
  .connections :global(td.card-top) { flex: 1 1 50%; font-weight: 600 }
  .connections > :global(label) { padding-inline-start: 1.75rem }
}

/* Small rows save paper, and the boxes are left in to be ticked with a pen. */
@media print {
  .toolbar { display: none }
  .connections :global(:is(td, th)) { height: auto; padding-block: 0.6mm; font-size: 8.5pt }
  .connections :global(tr) { height: auto }
  .connections :global(td.wrap) { min-width: 0 }
  .pin-name, .badge { font-size: inherit }
  .badge { padding: 0; margin: 0; background: none }
}
