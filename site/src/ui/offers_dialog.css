.for-plan { width: min(46rem, 100% - 2rem) }
.for-order { width: min(52rem, 100% - 2rem) }
.options { display: grid; grid-template-columns: repeat(auto-fit, minmax(16rem, 1fr)); gap: 1rem }
.held { display: flex; align-items: center; gap: 0.6rem }
