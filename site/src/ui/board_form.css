.basics { display: grid; grid-template-columns: 2fr 1fr; gap: 1rem; align-items: end }
.models { --gap: 0.4rem }

.connector {
  display: grid;
  grid-template-columns: 5.5rem 6rem minmax(0, 1fr) auto;
  align-items: center;
  gap: 0.5rem;
  padding-top: 0.6rem;
  margin-bottom: -0.4rem;
  border-top: 1px solid var(--border);
}
.connector input:not([type]) { min-width: 0; width: 100% }
.abilities { justify-content: start; height: auto; font-weight: 400; text-align: start; white-space: normal }

.matrix { grid-column: 1 / -1; display: grid; gap: 3px; padding-bottom: 0.4rem; overflow-x: auto }
.ability { display: flex; align-items: center; gap: 3px }
.ability label { flex: none; width: 6rem; font-size: 0.85rem }
.ability button {
  flex: none;
  width: 1.5rem;
  height: 1.5rem;
  border-radius: 0.3rem;
  background: var(--muted);
  color: var(--muted-foreground);
  font: 0.7rem var(--font-code);
  text-align: center;
}
.ability button[aria-pressed="true"] { background: var(--primary); color: var(--primary-foreground); font-weight: 700 }

@media (width < 36rem) {
  .connector { grid-template-columns: 1fr 1fr auto }
  .abilities { grid-area: 2 / 1 / auto / -1 }
}
