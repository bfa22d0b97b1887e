.panel { display: inline-flex; align-items: center; gap: 0.45rem }
.connections :global(td.wrap) { overflow-wrap: anywhere }

@media screen and (width >= 48rem) {
  .connections { max-height: calc(100dvh - 17.5rem) }
}

/* Small rows save paper, and the boxes are left in to be ticked with a pen. */
@media print {
  .toolbar { display: none }
  .connections :global(:is(td, th)) { height: auto; padding-block: 0.6mm; font-size: 8.5pt }
  .connections :global(tr) { height: auto }
  .connections :global(td.wrap) { min-width: 0 }
  .pin-name, .badge { font-size: inherit }
  .badge { padding: 0; margin: 0; background: none }
}
