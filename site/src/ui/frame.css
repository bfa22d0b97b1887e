.shell > header { padding-inline: 1.5rem }
.tools { --gap: 0.25rem; flex-wrap: nowrap }
.opening { justify-content: center; padding: 3rem }

/* On a tablet, the links leave no room for the page's name. */
@media (width < 56rem) {
  .brand .wide-only { display: none }
}
