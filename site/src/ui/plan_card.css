.use { margin-top: auto }
