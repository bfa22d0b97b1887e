.picture { width: var(--glyph-size, 2.75rem); flex: none; overflow: visible }
.bezel { fill: #0c0f13; stroke: #5b6572 }
.nut { fill: #7b8592; stroke: #aab3bf }
.lever { stroke: #c9d0d9; stroke-width: 6; stroke-linecap: round }
.ball { fill: #f2f5f8; stroke: #8e98a5 }
.cap { fill: #b9c1cc; stroke: #e6eaef }
.knob { fill: #11151a; stroke: #76818f; stroke-width: 1.5 }
.knurl { fill: none; stroke: #aab3bf; stroke-width: 4; stroke-dasharray: 2.2 2.355 }
.mark { fill: none; stroke: #d5dbe3; stroke-width: 1.5; stroke-linecap: round }
.pointer { stroke: #fff; stroke-width: 2.5; stroke-linecap: round }
.lens { fill: var(--lens, #ffb02e) }
.lens.dimmed { fill: var(--lens, #b8ecd0) }
.legend { stroke: #0009; stroke-width: 2.5 }
