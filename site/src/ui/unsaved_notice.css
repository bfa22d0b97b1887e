/* It stays under the bar, since a change can be made far down a screen. */
.unsaved {
  position: sticky;
  top: 3.25rem;
  z-index: 5;
  display: flex;
  flex-wrap: wrap;
  align-items: center;
  gap: 0.5rem 1rem;
  margin: 0;
  padding-inline: 1.5rem;
  border-radius: 0;
}
p { flex: 1 1 10rem; margin: 0 }

@media print {
  .unsaved { display: none }
}
