.price-list { max-width: 52rem }
.changes { display: flex; justify-content: end; gap: 0.25rem }
