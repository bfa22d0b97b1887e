@import "stet/look";

@palette { color: #e08a00; gray: cool }

:root {
  --radius: 0.5rem;
  --font-code: ui-monospace, "SF Mono", Menlo, Consolas, "DejaVu Sans Mono", monospace;

  /* The hardware has the same colors by day and by night. */
  --stage: #12161c;
  --plate: #2a313b;
  --plate-edge: #454f5d;
  --laminate: #14402f;
  --laminate-edge: #2c7355;
  --amber: #ffb02e;
}

/* The warning about unsaved work sticks under the bar, so other things have to keep clear of it. */
.shell { --warning-height: 0rem }
.shell:has(.unsaved) { --warning-height: 4rem }

h1, h2, h3 { overflow-wrap: anywhere }

/* The dark backdrop that hardware is drawn on. */
.stage {
  background: radial-gradient(#ffffff12 1px, transparent 1px) 0 0 / 18px 18px, var(--stage);
  border: 1px solid var(--plate);
  border-radius: 0.9rem;
  color: #e9edf2;
  overflow: hidden;
}

/* A screen's title, with its buttons at the far end. */
.screen-heading { display: flex; flex-wrap: wrap; align-items: center; gap: 0.5rem }
.screen-heading > hgroup { flex: 1 1 16rem; min-width: 0 }

/* A dot in a panel's color, which --hue gives. */
.swatch { flex: none; width: 0.65rem; height: 0.65rem; border-radius: 50%; background: oklch(72% 0.15 var(--hue)) }

.pin-name { font-family: var(--font-code); font-size: 0.85rem }

/* A scrap of faceplate, behind a control's picture. */
.tile { flex: none; display: flex; padding: 0.35rem; border-radius: 0.4rem; background: var(--plate); --glyph-size: 2.2rem }

.screen { display: grid; grid-template-columns: minmax(0, 1fr); gap: 1.25rem; align-content: start; max-width: 92rem; margin-inline: auto; padding: 1.5rem }

@media (width < 40rem) {
  .screen { padding: 1rem }
}

@media print {
  .shell > header, .screen-heading :is(button, .button), .toasts { display: none }
  .screen { display: block; padding: 0 }
  .screen-heading { margin-bottom: 1rem }
}
