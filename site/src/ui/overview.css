.overview {
  display: grid;
  grid-template-columns: 18.5rem minmax(0, 1fr);
  gap: 1.75rem;
  align-items: start;
  max-width: 92rem;
  margin-inline: auto;
  padding: 1.5rem;
}

.totals { margin: 0; display: block }
.totals > div {
  display: grid;
  grid-template-columns: 1fr auto;
  align-items: baseline;
  gap: 0 1rem;
  padding-block: 0.6rem;
  border-top: 1px solid var(--border);
}
dt { color: var(--foreground); font-weight: 500 }
dd { margin: 0 }
.figure { font-size: 1.15rem; font-weight: 650; font-variant-numeric: tabular-nums }
.detail { grid-column: 1 / -1; font-size: 0.8rem; color: var(--muted-foreground) }
progress { width: 100%; height: 0.35rem }

@media (width < 56rem) {
  .overview { grid-template-columns: minmax(0, 1fr); gap: 1rem; padding: 1rem }

  /* The drawing comes before the totals. */
  .overview > .stack { display: contents }
  .totals { order: 1 }
}

.next-step { display: grid; justify-items: start; gap: 0.4rem }

/* This leaves a strip for the zoom buttons, so that they cover no pins. */
.viewer { padding-bottom: 2.25rem }

.stage { position: relative }
.legend { position: absolute; inset: auto 9rem 0.8rem 1rem; margin: 0; font-size: 0.8rem; color: #b2bcc9 }
.first-steps { width: fit-content; margin: 4rem auto; padding-inline: 2.5rem 1rem; font-size: 1.1rem; line-height: 2 }
