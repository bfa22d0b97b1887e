.inspector {
  grid-area: inspector;
  position: sticky;
  top: calc(4.5rem + var(--warning-height));
  max-height: calc(100dvh - 6rem - var(--warning-height));
  overflow-y: auto;
  padding: 1rem;
  --gap: 0.75rem;
}
header { display: flex; flex-wrap: nowrap; align-items: center; gap: 0.75rem }
hgroup { flex: 1; min-width: 0 }
h2 { font-size: 1.05rem }
.actions { --gap: 0.4rem }
.key { display: flex; align-items: center; gap: 0.5rem; font-size: 0.85rem }

.leads { margin: 0; padding: 0; list-style: none }
.leads li {
  display: flex;
  align-items: center;
  justify-content: space-between;
  gap: 0.5rem;
  margin: 0;
  padding-block: 0.45rem;
  border-top: 1px solid var(--border);
}
.leads li > div { display: grid; min-width: 0; overflow-wrap: anywhere }
.leads label { flex: none; font-size: 0.8rem }

/* On a phone it rises from the bottom, so that it's in sight wherever the control is. */
@media (width < 52rem) {
  .inspector:not(.is-open) { display: none }
  .inspector {
    position: fixed;
    inset: auto 0.5rem 4.25rem;
    z-index: 5;
    max-height: 45dvh;
    box-shadow: 0 0 2rem #0006;
  }
}
