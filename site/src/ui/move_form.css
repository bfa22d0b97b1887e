.movable { max-height: max(12rem, 100dvh - 28rem) }
.movable :global(td.wrap) { overflow-wrap: anywhere }
