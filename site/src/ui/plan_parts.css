.options { display: grid; grid-template-columns: repeat(auto-fit, minmax(16rem, 1fr)); gap: 1rem }
dl { display: block; margin: 0 }
dl > div { display: flex; justify-content: space-between; padding-block: 0.35rem; border-top: 1px solid var(--border) }
dd { margin: 0; font-variant-numeric: tabular-nums }
.held { display: flex; align-items: center; gap: 0.6rem }
.left-out { display: block }
