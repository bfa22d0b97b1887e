.form-dialog { width: min(30rem, 100% - 2rem) }
.form-dialog.is-wide { width: min(50rem, 100% - 2rem) }
form { max-width: none }

/* A long form scrolls, while its buttons and any complaint stay in sight. */
footer {
  position: sticky;
  bottom: -1.5rem;
  flex-wrap: wrap;
  margin-block: 0 -1.5rem;
  padding-block: 0.75rem 1.5rem;
  background: var(--popover);
}
footer p { flex: 1 0 100%; margin: 0 }
