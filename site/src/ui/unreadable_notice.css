.unreadable { display: flex; flex-wrap: wrap; align-items: center; gap: 0.5rem 1rem; margin: 0.75rem 1.5rem 0 }
p { flex: 1 1 20rem; margin: 0 }

/* It can stay for weeks, and mustn't push the labels down their sheet. */
@media print {
  .unreadable { display: none }
}
