.harness { display: block; width: 100%; user-select: none }
a { text-decoration: none }
text { font-size: 12px; fill: #e9edf2 }
.name { font-weight: 650; letter-spacing: 0.08em; text-transform: uppercase }
.note { text-anchor: end; fill: #b2bcc9; font-variant-numeric: tabular-nums }

.metal { fill: var(--plate); stroke: var(--plate-edge) }
.plate:hover .metal { stroke: oklch(78% 0.14 var(--hue)) }
.dot { fill: oklch(76% 0.15 var(--hue)) }
.waiting .metal { stroke: var(--amber); stroke-dasharray: 5 4 }
.waiting .note { fill: var(--amber) }
.unwired { opacity: 0.4; --lens: #59626e }

.cable { transition: opacity 0.15s; fill: oklch(76% 0.15 var(--hue)) }
.cable.faded { opacity: 0.12 }
.cable path { fill: none }
.outline { stroke: var(--stage) }
.core { stroke: oklch(72% 0.15 var(--hue)) }
.lacing { stroke: #0b0e12b0; stroke-dasharray: 2.5 9 }

.laminate { fill: var(--laminate); stroke: var(--laminate-edge) }
.card .note, .silk { fill: #bfe3d0 }
.silk { font-family: var(--font-code); font-size: 11px }
.housing { fill: #0a1410 }
.pin { fill: #4b5a50 }
.pin.used { fill: oklch(78% 0.15 var(--hue)) }
