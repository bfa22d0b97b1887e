.actions { margin-top: auto; --gap: 0.5rem }
.nothing, .total { font-weight: 600 }
.bill :global(td.wrap) { min-width: 0; overflow-wrap: anywhere }
