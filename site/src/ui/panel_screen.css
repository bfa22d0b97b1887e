.panels {
  display: grid;
  grid-template-columns: 12.5rem minmax(0, 1fr);
  gap: 1.5rem;
  align-items: start;
  max-width: 92rem;
  margin-inline: auto;
  padding: 1.5rem;
}

.panel-list { display: grid; grid-template-columns: minmax(0, 1fr); gap: 2px }
.panel-list a {
  display: flex;
  align-items: center;
  gap: 0.55rem;
  padding: 0.5rem 0.6rem;
  border-radius: var(--radius);
  color: var(--foreground);
  text-decoration: none;
}
.panel-list a:hover, .panel-list a[aria-current] { background: var(--muted) }
.panel-list a[aria-current] { font-weight: 600 }
.title { flex: 1; overflow: hidden; text-overflow: ellipsis; white-space: nowrap }

.workbench {
  display: grid;
  grid-template: "heading heading" auto "plate inspector" auto "wiring inspector" 1fr / minmax(0, 1fr) 19rem;
  gap: 1.25rem 1.5rem;
  align-items: start;
}
.workbench > header { grid-area: heading }

/* The four small gradients are the screws. */
.faceplate {
  --screw: radial-gradient(circle, #9aa4b1 0 3px, #0c0f13 4px 5px, transparent 6px);
  grid-area: plate;
  display: grid;
  grid-template-columns: repeat(auto-fill, minmax(4.9rem, 1fr));
  gap: 0.25rem;
  padding: 1.4rem 1.6rem;
  border: 1px solid var(--plate-edge);
  border-radius: 0.9rem;
  background:
    var(--screw) top 8px left 8px / 12px 12px no-repeat,
    var(--screw) top 8px right 8px / 12px 12px no-repeat,
    var(--screw) bottom 8px left 8px / 12px 12px no-repeat,
    var(--screw) bottom 8px right 8px / 12px 12px no-repeat,
    linear-gradient(#323a46, var(--plate));
  color: #eef1f5;
}
.faceplate > p { grid-column: 1 / -1; padding-block: 2rem; text-align: center }

.mounted {
  position: relative;
  display: grid;
  place-items: start center;
  align-content: start;
  gap: 0.25rem;
  padding: 0.55rem 0.2rem 0.4rem;
  border-radius: 0.5rem;
  color: inherit;
}
.mounted:hover { background: #ffffff14 }
.mounted[aria-pressed="true"] { background: #ffffff1f; box-shadow: inset 0 0 0 2px oklch(78% 0.15 var(--hue)) }
.engraving {
  font-size: 0.7rem;
  font-weight: 600;
  line-height: 1.2;
  letter-spacing: 0.04em;
  text-align: center;
  overflow-wrap: anywhere;
}
.flag { position: absolute; top: 0.2rem; right: 0.2rem; font-size: 0.7rem; line-height: 1; color: #9fe3bd }
.unwired { --lens: #59626e }
.unwired .flag { color: var(--amber) }

@media (width < 72rem) {
  .panels { grid-template-columns: minmax(0, 1fr); gap: 1rem; padding: 1rem }
  .panel-list { display: flex; overflow-x: auto }
  .panel-list > * { flex: none }
}

@media (width < 52rem) {
  .workbench { grid-template: "heading" "plate" "inspector" "wiring" / minmax(0, 1fr) }
}

.panel-list > :global(button) { flex: none; margin-block: 0.5rem }
