.boards { display: grid; grid-template-columns: repeat(auto-fill, minmax(min(32rem, 100%), 1fr)); gap: 1.25rem }

.board {
  display: grid;
  grid-template-columns: minmax(0, 1fr);
  align-content: start;
  gap: 0.85rem;
  padding: 1.1rem 1.25rem 1.35rem;
  border: 1px solid var(--laminate-edge);
  border-radius: 0.9rem;
  background: repeating-linear-gradient(135deg, #ffffff07 0 2px, transparent 2px 12px), var(--laminate);
  color: #f0f7f3;
}
.board > header { display: flex; align-items: start; gap: 0.25rem }
.board > header > :global(button) { color: inherit }
.board > header > :global(button:is(:hover, [aria-expanded="true"])) { background: #ffffff22 }
.board hgroup { flex: 1; min-width: 0 }
.board hgroup p, .abilities, span.owner { color: #b5d9c6 }

.current { display: flex; align-items: center; gap: 0.75rem; font-size: 0.85rem }
.gauge { flex: 1; height: 0.5rem; border-radius: 1rem; background: #0a1410; overflow: hidden }
.gauge span { display: block; height: 100%; background: var(--amber) }
.reading { font-variant-numeric: tabular-nums }

.silk { display: flex; align-items: baseline; gap: 0.6rem; margin-bottom: 0.25rem; font-size: 0.8rem; overflow-wrap: anywhere }
.silk strong { font-family: var(--font-code) }
.abilities { flex: 1 }
.owner { display: flex; align-items: center; gap: 0.4rem; color: inherit }

.housing { display: flex; flex-wrap: wrap; gap: 3px; width: fit-content; padding: 4px; border-radius: 0.4rem; background: #0a1410 }
.pin { width: 1.3rem; border-radius: 50%; background: #27332c; color: #b0bdb4; font: 0.62rem / 1.3rem var(--font-code); text-align: center }
.pin.used { background: oklch(78% 0.15 var(--hue)); color: #10141a }
.pin.soldered { border-radius: 0.2rem; box-shadow: inset 0 0 0 2px #f2f5f8 }
