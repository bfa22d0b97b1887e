.kinds {
  display: grid;
  grid-template-columns: repeat(auto-fill, minmax(13rem, 1fr));
  gap: 0.5rem;
  margin: 0;
  padding: 0;
  border: 0;
}
.kinds label {
  position: relative;
  display: flex;
  align-items: center;
  gap: 0.6rem;
  padding: 0.4rem;
  border: 1px solid var(--border);
  border-radius: var(--radius);
  font-weight: 500;
}
.kinds label:has(:checked) { border-color: var(--primary); box-shadow: 0 0 0 1px var(--primary) }
.kinds label:has(:focus-visible) { outline: 2px solid var(--ring); outline-offset: 2px }

/* The radio button is unseen, and covers its tile. */
.kinds input { position: absolute; inset: 0; width: 100%; height: 100%; margin: 0; opacity: 0 }
.kinds small { display: block; font-size: 0.75rem; font-weight: 400; color: var(--muted-foreground) }
.short { max-width: 10rem }
textarea { max-height: 12rem }

@media (width < 36rem) {
  .kinds { grid-template-columns: repeat(3, 1fr) }
  .kinds label { flex-direction: column; gap: 0.25rem; font-size: 0.8rem; text-align: center }
  .kinds small { display: none }
}
