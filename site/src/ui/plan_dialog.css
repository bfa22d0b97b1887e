.plan { width: min(46rem, 100% - 2rem) }
.use { margin-top: auto }
