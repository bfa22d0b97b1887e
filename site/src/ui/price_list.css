.price-list { max-width: 52rem; scroll-margin-top: var(--warning-height) }
.changes { display: flex; justify-content: end; gap: 0.25rem }
