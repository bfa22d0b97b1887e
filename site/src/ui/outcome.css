dl { display: block; margin: 0 }
dl > div { display: flex; justify-content: space-between; padding-block: 0.35rem; border-top: 1px solid var(--border) }
dd { margin: 0; font-variant-numeric: tabular-nums }
.left-out { display: block }
