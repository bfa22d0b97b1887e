.wiring { grid-area: wiring; display: grid; grid-template-columns: minmax(0, 1fr); gap: 1.75rem }
section { --gap: 0.75rem }
h2 { font-size: 1.05rem }

.stage { overflow-x: auto; padding: 1rem 1.25rem 1.25rem }
.matrix {
  --bright: oklch(80% 0.15 var(--hue));
  display: grid;
  grid-template-columns: max-content repeat(var(--columns), minmax(5.2rem, 1fr));
}
.terminal {
  align-self: center;
  padding: 0.15rem 0.45rem;
  border: 1px solid #66717f;
  border-radius: 1rem;
  background: var(--stage);
  font: 0.75rem var(--font-code);
  text-align: center;
}
.terminal.column { justify-self: center }
.terminal.lit { border-color: var(--bright); background: var(--bright); color: #10141a }

/* The two gradients are the row's wire and the column's. */
.crossing {
  --row: #4a5462;
  --column: #4a5462;
  display: grid;
  place-items: center;
  min-height: 2.9rem;
  padding: 0.4rem 0.3rem;
  background:
    linear-gradient(var(--row) 0 0) center / 100% 2px no-repeat,
    linear-gradient(var(--column) 0 0) center / 2px 100% no-repeat;
}
.row-lit { --row: var(--bright) }
.column-lit { --column: var(--bright) }
.crossing button {
  display: inline-flex;
  align-items: center;
  gap: 0.25rem;
  width: auto;
  padding: 0.2rem 0.45rem;
  border: 1px solid #66717f;
  border-radius: 0.35rem;
  background: var(--plate);
  color: inherit;
  font-size: 0.7rem;
  font-weight: 600;
  line-height: 1.2;
  text-align: center;
  overflow-wrap: anywhere;
}
.crossing button:hover { border-color: var(--bright) }
.crossing button[aria-pressed="true"] { border-color: var(--bright); background: var(--bright); color: #10141a }

.pinouts { display: grid; grid-template-columns: repeat(auto-fit, minmax(min(19rem, 100%), 1fr)); gap: 1rem; align-items: start }
.pinout { padding: 0.9rem 1rem }
.pinout h3 { margin-bottom: 0.5rem; font: 600 0.9rem var(--font-code) }
ol { columns: 9rem; margin: 0; padding: 0; list-style: none; font-size: 0.8rem }
li {
  display: flex;
  align-items: center;
  gap: 0.5rem;
  margin: 0;
  padding: 0.2rem;
  border-radius: 0.35rem;
  color: var(--muted-foreground);
  break-inside: avoid;
  overflow-wrap: anywhere;
}
li.used { color: var(--foreground) }
li.lit { background: oklch(78% 0.15 var(--hue) / 0.3); font-weight: 600 }
.pad { flex: none; width: 1.5rem; border-radius: 0.3rem; background: var(--muted); font: 0.72rem / 1.3rem var(--font-code); text-align: center }
.used .pad { background: oklch(80% 0.14 var(--hue)); color: #10141a }
