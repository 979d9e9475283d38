.prompt { display: flex; gap: 0.5rem 1rem; align-items: center; justify-content: space-between; min-height: 2.5rem; outline: none }
p { margin: 0; font: italic 1.15rem/1.25 var(--font-heading) }
button { flex: none }

/* This keeps its height, so that the tools below don't move under a finger. */
@media (max-width: 36rem) {
  .prompt { min-height: 5rem }
  p { font-size: 1rem }
}

/* The longest report takes up to six lines here, then seven, and then nine. */
@media (width < 30rem) {
  .prompt { min-height: 7.5rem }
}

@media (width < 23.25rem) {
  .prompt { min-height: 8.75rem }
}

@media (width < 22rem) {
  .prompt { min-height: 11.25rem }
}
